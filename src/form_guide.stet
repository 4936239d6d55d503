// The commentator's notes on each finalist. As in commentary.stet, a name only goes in where a line
// says "the" and the role, and a line that says he or she has a second wording for `is_named`.
import ./cast { Guest }

// `habit` goes in their name caption. The rest are lines for while they shiver, and as they roll.
pub data Form { habit: Str, enduring: [Str; 2], rolling: Str }

pub fn form(guest: Guest, is_named: Bool = false) -> Form {
  match guest {
    :tinker => Form {
      habit: "trusts nobody with the saucepan",
      enduring: [
        if is_named {
          "The tinker has slept in ditches, and is remembering them fondly."
        } else {
          "The tinker has slept in ditches. He is remembering them fondly."
        },
        "That faint rattle you can hear is the saucepan.",
      ],
      rolling: "The tinker makes a running repair.",
    }
    :magistrate => Form {
      habit: "has never removed the wig",
      enduring: [
        "The magistrate is considering whether this would be theft.",
        "The magistrate has heard the arguments, and is very cold.",
      ],
      rolling: if is_named {
        "The magistrate awards full costs."
      } else {
        "The magistrate finds for himself."
      },
    }
    :widow => Form {
      habit: "has outlasted three husbands",
      enduring: [
        "The widow waits. Three husbands underestimated this pause.",
        "Forty years of marriage have prepared the widow for tonight.",
      ],
      rolling: "The widow inherits.",
    }
    :friar => Form {
      habit: "sleeps prostrate, by preference",
      enduring: [
        "The friar is offering it up. There is a great deal to offer.",
        "A vow of poverty, of course, says nothing about bedding.",
      ],
      rolling: "The friar is led into temptation.",
    }
    :sailor => Form {
      habit: "rolls with a swell that isn’t there",
      enduring: [
        "The sailor has been round the Horn, and recalls it as milder.",
        "The sailor is waiting for the top of the tide.",
      ],
      rolling: "The sailor takes in a reef.",
    }
    :midwife => Form {
      habit: "wakes every two hours regardless",
      enduring: [
        "The shivers are coming closer together now. The midwife knows.",
        "The midwife is breathing through it.",
      ],
      rolling: "The midwife delivers.",
    }
    :drover => Form {
      habit: "counts sheep professionally",
      enduring: [
        "The drover walked past all this wool when it was still on the sheep.",
        "The drover usually has two dogs for this.",
      ],
      rolling: "The drover brings it all down off the hill.",
    }
    :poet => Form {
      habit: "feels drafts more deeply than others",
      enduring: [
        "The poet is suffering, and will be telling us about it.",
        "The poet can find no rhyme for blanket.",
      ],
      rolling: "The poet borrows, without acknowledgment.",
    }
    :sergeant => Form {
      habit: "sleeps at attention",
      enduring: [
        "The sergeant is holding an exposed flank. No relief is coming.",
        "The sergeant’s teeth are keeping excellent time.",
      ],
      rolling: "About turn from the sergeant.",
    }
    :baker => Form {
      habit: "must be left somewhere warm",
      enduring: [
        "The baker is cooling, and nowhere near a rack.",
        "The baker has to be up at three, and wants that noted.",
      ],
      rolling: "A classic turnover from the baker.",
    }
    :duchess => Form {
      habit: "is traveling incognito",
      enduring: [
        "The duchess is waiting for someone to see to it.",
        "It is dawning on the duchess that there is no bell.",
      ],
      rolling: "The duchess encloses the common.",
    }
    :astronomer => Form {
      habit: "unused to sleeping at night",
      enduring: [
        "The astronomer is observing the blanket from a great distance.",
        "The astronomer calculates that it should be back by Thursday.",
      ],
      rolling: if is_named {
        "The astronomer completes a rotation."
      } else {
        "The astronomer rotates on his axis."
      },
    }
  }
}
