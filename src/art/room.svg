<defs>
<pattern id="boards" width="116" height="420" patternUnits="userSpaceOnUse">
<path d="M0 0h58v420H0z" fill="#2e2433"/><path d="M58 0h58v420H58z" fill="#34293a"/>
<path d="M1 0v420M58 0v420M0 130h58M58 330h58" stroke="#1b1422" stroke-width="2.5"/>
<path d="M20 160q6 70-2 150M40 10q-5 50 1 90M84 60q7 90 0 210M100 350v50" fill="none" stroke="#261d2c" stroke-width="1.5"/>
</pattern>
<radialGradient id="glow"><stop stop-color="#ffc864" stop-opacity=".55"/><stop offset="1" stop-color="#ffc864" stop-opacity="0"/></radialGradient>
<g id="boot"><path d="M-9-22h18l3 40q-12 16-24 0z"/><ellipse cy="-16" rx="11" ry="13"/><ellipse cy="-16" rx="7" ry="9" fill="#140e18"/></g>
<g id="mouse" fill="#a79fae" stroke-width="1.5"><path d="M11 0q12 8 20-3" fill="none" stroke="#d9a5a5"/><path d="M-15 0q12-12 24-6q6 6 0 12q-12 6-24-6z"/><circle cx="-4" cy="-7" r="4" fill="#d9a5a5"/><circle cx="-4" cy="7" r="4" fill="#d9a5a5"/></g>
</defs>
<path d="M-300-100H1580V1000H-300z" fill="url(#boards)"/>
<path d="M1160 150l200-50v120l-200 50zM1160 282l200-50v120l-200 50z" fill="#9fb8ff" opacity=".1"/>
<circle cx="66" cy="170" r="170" fill="url(#glow)"/>
<g stroke="#1b1218" stroke-width="2.5" stroke-linejoin="round">
<circle cx="66" cy="170" r="42" fill="#70482b"/><circle cx="92" cy="182" r="8" fill="none" stroke="#c99a3c" stroke-width="4"/>
<circle cx="66" cy="170" r="22" fill="#c99a3c"/><circle cx="66" cy="170" r="9" fill="#fbf0d4"/>
<path d="M66 172q-10-8 1-24q8 17-1 24z" fill="#ffd24a" stroke="#f08a24" stroke-width="1.5"/>
<g fill="#6a4530"><use href="#boot" transform="translate(48 450) rotate(12)"/><use href="#boot" transform="translate(80 456) rotate(-9)"/></g>
<g fill="#4a4658"><use href="#boot" transform="translate(56 548) rotate(70)"/><use href="#boot" transform="translate(84 592) rotate(-20)"/></g>
<circle cx="1244" cy="576" r="11" fill="none" stroke="#d5dbea" stroke-width="5"/><circle cx="1210" cy="566" r="31" fill="#d5dbea"/><circle cx="1210" cy="566" r="21" fill="#99a4c2" stroke="#3c5aa0"/>
<use href="#mouse" x="1196" y="300"/><use href="#mouse" x="1200" y="328"/><use href="#mouse" x="1195" y="356"/>
<rect x="128" y="80" width="1032" height="574" rx="18" fill="#0d0914" opacity=".5" stroke="none"/>
<rect x="134" y="70" width="1012" height="566" rx="8" fill="#5a3823"/>
<rect x="148" y="90" width="984" height="530" rx="22" fill="#b4b9d3"/>
<path d="M170 260q14 60 2 130M196 470q-14 50 2 110M330 300q10 70-2 150M486 260q-10 80 2 170M642 330q8 60-2 130M790 270q10 80 0 160M946 310q-10 70 2 150M1108 250q-14 70-2 140M1088 460q14 60-2 120M300 604q50-8 90 0M700 606q60-8 110 0" fill="none" stroke="#9ca2c1" stroke-width="3" stroke-linecap="round"/>
<rect x="134" y="56" width="1012" height="38" rx="6" fill="#70482b"/>
<rect x="134" y="618" width="1012" height="22" rx="6" fill="#70482b"/>
<g fill="#845733"><circle cx="138" cy="75" r="19"/><circle cx="1142" cy="75" r="19"/><circle cx="138" cy="629" r="17"/><circle cx="1142" cy="629" r="17"/></g>
</g>
