// What each guest looks like. The shapes are drawn around a head of radius 40.
import markup
import ../cast { Guest }

// `color` is their team color. Those with no `socks` go barefoot.
pub data Look { skin: Str, hair: Str, shirt: Str, color: Str, socks: Str? = none }

pub fn look(guest: Guest) -> Look {
  match guest {
    :tinker => Look { skin: "#e6ad85", hair: "#b4501e", shirt: "#c9b08a", color: "#f0925a" }
    :magistrate => Look {
      skin: "#f0b7a0",
      hair: "#ecebf2",
      shirt: "#b3323c",
      color: "#f27a7a",
      socks: "#f7f4ee",
    }
    :widow => Look { skin: "#efd0bb", hair: "#a9a6b4", shirt: "#4b4460", color: "#bda4e6" }
    :friar => Look { skin: "#edb590", hair: "#6b4428", shirt: "#80593a", color: "#cfa77c" }
    :sailor => Look {
      skin: "#96603f",
      hair: "#2a2024",
      shirt: "#34568c",
      color: "#6fb0ee",
      socks: "#e9e4d4",
    }
    :midwife => Look {
      skin: "#b57a52",
      hair: "#3a2622",
      shirt: "#86b8ae",
      color: "#66cfc0",
      socks: "#d9a441",
    }
    :drover => Look { skin: "#dba077", hair: "#7d6a55", shirt: "#7f8f56", color: "#a9c964" }
    :poet => Look { skin: "#f4dccb", hair: "#33243c", shirt: "#f4f0f6", color: "#dcd9ea" }
    :sergeant => Look {
      skin: "#e39b80",
      hair: "#4a3428",
      shirt: "#48694f",
      color: "#74c98a",
      socks: "#55505e",
    }
    :baker => Look {
      skin: "#f2c0a0",
      hair: "#dba63e",
      shirt: "#f0dca8",
      color: "#ecd59a",
      socks: "#c2523f",
    }
    :duchess => Look { skin: "#f3d2c0", hair: "#8c3524", shirt: "#e5a3bd", color: "#f4a0ca" }
    :astronomer => Look { skin: "#bd8860", hair: "#e9e9ee", shirt: "#3d3f86", color: "#9aa4f5" }
  }
}

// What lies on the pillow, behind the head.
pub fn mane(guest: Guest) -> Html {
  match guest {
    :magistrate => {
      var curls = List<Html>()
      for y in [32, 14, -4, -22] {
        curls.push(
          "<rect x='{-58 - y / 6}' y='{y - 11}' width='{116 + y / 3}' height='22' rx='11'/>"
        )
      }

      Html.join(curls)
    }
    :poet =>
      "<path d='M-30-34q-30 2-24 28q-16 14-2 26q-6 22 22 18h68q28 4 22-18q14-12-2-26q6-26-24-28z'/>"
    :baker => "<path d='M-34-8q-22 0-18 16q-14 6-6 18q-10 10 0 18q14-2 12-14q12-4 8-16zM34-8q22 0 18 16q14 6 6 18q10 10 0 18q-14-2-12-14q-12-4-8-16z'/>"
    :duchess =>
      "<circle cy='-46' r='24'/><circle cx='-38' cy='-14' r='17'/><circle cx='38' cy='-14' r='17'/>"
    :tinker =>
      "<path d='M-34-24l-22 4 10 7-13 9 15 2-6 12 16-4h68l16 4-6-12 15-2-13-9 10-7-22-4z'/>"
    :widow => "<circle cy='-6' r='53' fill='#332d44'/><circle cy='-4' r='44' fill='none' stroke='#f4f0f6' stroke-width='9' stroke-dasharray='0 8.1'/>"
    :friar | :sailor | :midwife | :drover | :sergeant | :astronomer => ""
  }
}

// What's on top of the head, and looks much the same from every side.
pub fn hat(guest: Guest) -> Html {
  match guest {
    :tinker => "<g transform='rotate(-9)' fill='#98a2b0'><path d='M36-34l36-10q7 3 3 9l-39 10z' fill='#5c5866'/><path d='M-38-24l3-30q35-9 70 0l3 30z'/><rect x='-43' y='-28' width='86' height='8' rx='4'/><path d='M-20-49h17v14h-17z' fill='#cf8049'/></g>"
    :magistrate => "<path d='M-43-8Q-50-54 0-50Q50-54 43-8Q30-30 0-27Q-30-30-43-8zM0-50v23'/>"
    :widow => "<path d='M-40-4Q-40-42 0-41Q40-42 40-4Q16-16 0-31Q-16-16-40-4z'/>"
    :friar => "<path d='M-42-8q-3-14 6-22h72q9 8 6 22l-10-10-8 2-8-5-8 3-8-4-8 4-8-3-8 5-8-2z'/><path d='M-31-29Q0-60 31-29Q0-24-31-29z' fill='#edb590'/>"
    :sailor => "<g fill='#c43b2c'><path d='M36-26l24-14-2 18zM36-24l28 6-14 12z'/><path d='M-41-12Q-40-48 0-48Q40-48 41-12Q0-32-41-12z'/></g><path d='M-26-30h0M-10-38h0M4-29h0M19-37h0M29-25h0' stroke='#fff' stroke-width='5'/>"
    :midwife => "<g fill='#f7f4ee'><path d='M-40-24Q-58-64 0-64Q58-64 40-24z'/><path d='M-40-30q-16 14-2 20q8 4 12-6q10 5 15-4q8 6 15-1q7 7 15 1q5 9 15 4q4 10 12 6q14-6-2-20q-40-12-80 0z'/></g><path d='M-39-31q39-12 78 0' fill='none' stroke='#23898f' stroke-width='6'/>"
    :drover => "<g fill='#6d5a3c'><path d='M-30-30q0-32 30-30q30-2 30 30z'/><path d='M-62-18q10-20 62-20t62 20q-62-10-124 0z'/></g><path d='M18-38l22-26' stroke='#e9c55a' stroke-width='4'/>"
    :poet => "<path d='M-42-2Q-50-50-4-48q10-14 22-8q-6 2-6 9Q50-42 42-2Q32-14 24-28Q0-12-22-22Q-32-14-42-2z'/>"
    :sergeant => "<path d='M-54-20q10-26 28-24q26-28 52 0q18-2 28 24q-34-8-54 2q-20-10-54-2z' fill='#2f2a3a'/><path d='M-46-25q28-6 46 2q18-8 46-2' fill='none' stroke='#e9b84a' stroke-width='3'/><circle cx='17' cy='-40' r='6' fill='#c43b2c'/>"
    :baker => "<g fill='#fbf7ec'><path d='M-34-32q-22-26 6-30q10-14 28-6q18-8 28 6q28 4 6 30z'/><path d='M-38-19l2-15q36-8 72 0l2 15q-38-9-76 0z'/></g>"
    :duchess => "<path d='M-41-6Q-44-46 0-44Q44-46 41-6Q26-28 0-25Q-26-28-41-6z'/><path d='M-21-38l-5-18 15 8 11-17 11 17 15-8-5 18q-21-6-42 0z' fill='#f2c94c'/><circle cy='-48' r='3.5' fill='#5fd0e6' stroke='none'/>"
    :astronomer => "<path d='M-39-22Q-30-72 16-70Q52-68 62-30Q46-48 32-46L39-22z' fill='#3d3f86'/><path d='M-42-16l2-12q40-10 80 0l2 12q-42-10-84 0z' fill='#9aa4f5'/><circle cx='62' cy='-26' r='7' fill='#f2c94c'/><path d='M-8-58l3 7 7 2-7 3-3 7-3-7-7-3 7-2zM20-62l2 4 4 2-4 2-2 4-2-4-4-2 4-2z' fill='#f2c94c' stroke='none'/>"
  }
}

// Whiskers and the like, which turn with the face.
pub fn features(guest: Guest) -> Html {
  match guest {
    :tinker => "<path d='M-18 29h0M-11 34h0M-3 36h0M5 35h0M13 33h0M19 28h0' stroke='#b4501e'/>"
    :magistrate => "<path d='M-27-12q10-12 21-2zM27-12q-10-12-21-2z' stroke-width='1.5'/><path d='M-14 34q14 7 28 0' fill='none' stroke-width='1.5'/>"
    :sailor => "<path d='M-35 14Q-34 50 0 50Q34 50 35 14Q24 36 0 35Q-24 36-35 14z'/>"
    :drover => "<path d='M-35 8q-6 22 6 32q4 14 17 12q12 10 24 0q13 2 17-12q12-10 6-32q-14 12-35 6q-21 6-35-6z'/>"
    :sergeant => "<path d='M0 12q-14-3-22 3q-10 4-14-6q-4 20 16 16q14-2 20-7q6 5 20 7q20 4 16-16q-4 10-14 6q-8-6-22-3z'/>"
    :astronomer => "<path d='M-30 14Q-28 50 4 78Q26 48 30 14Q14 20 0 14Q-14 20-30 14z'/><g fill='none' stroke='#e9b84a'><circle cx='-15' cy='-2' r='12'/><circle cx='15' cy='-2' r='12'/></g>"
    :duchess => "<path d='M19 21h0' stroke-width='4'/>"
    :widow | :friar | :midwife | :poet | :baker => ""
  }
}

// A cold foot has to be a bare one.
expect Guest.all.all(guest => guest.weapon is :elbow or look(guest).socks is none)
