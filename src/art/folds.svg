<defs>
<g id="flank" fill="#1c1430" fill-opacity=".1">
<path d="M75.7 200H40Q52 270 42 320Q52 370 34 440Q22 510 26 590H75.7z"/>
<path d="M75.7 200H51Q60 270 52 320Q60 370 46 440Q35 510 38 590H75.7z"/>
<path d="M75.7 200H60Q66 270 61 320Q67 370 57 440Q49 510 51 590H75.7z"/>
<path d="M75.7 200H70Q72 270 69 320Q73 370 68 440Q64 510 66 590H75.7z"/>
<path d="M0 400Q7 470 4 590H0z"/>
<path d="M0 240Q26 240 24 290Q26 370 0 375z" fill="#fff"/>
</g>
<g id="spool" fill="#120c22">
<path d="M-75.7 200H-52Q-62 270-55 320Q-62 370-50 440Q-40 510-40 590H-75.7z" opacity=".5"/>
<path d="M-75.7 200H-84Q-80 380-92 590H-75.7z" opacity=".35"/>
<path d="M-56 256Q0 300 58 284M-57 308Q0 352 58 336M-57 360Q0 404 58 388M-53 412Q0 454 54 440M-46 464Q0 504 48 492" fill="none" stroke="#120c22" stroke-opacity=".5" stroke-width="4" stroke-linecap="round"/>
<path d="M-50 266Q0 304 52 291M-50 318Q0 356 52 343M-50 370Q0 408 52 395M-46 422Q0 458 48 447M-40 474Q0 508 42 499" fill="none" stroke="#fff" stroke-opacity=".3" stroke-width="5" stroke-linecap="round"/>
<path d="M-52 200Q-62 270-55 320Q-62 370-50 440Q-40 510-40 590" fill="none" stroke="#2b1d24" stroke-width="2.5"/>
<path d="M-76 262L-230 250-76 272zM-76 330L-270 352-76 341zM-76 410L-220 462-76 421z" opacity=".22"/>
</g>
<g id="knee" fill="#120c22">
<path d="M-48 404Q0 470 48 404L76 540H-76z" opacity=".3"/>
<path d="M-26 384L-150 290-34 398zM26 384L150 290 34 398zM-34 408L-190 430-32 422zM34 408L190 430 32 422zM-24 428L-120 540-14 436zM24 428L120 540 14 436zM-8 368L0 270 8 368z" opacity=".35"/>
<g fill="#fff" fill-opacity=".22"><ellipse cy="400" rx="48" ry="52"/><ellipse cy="398" rx="35" ry="38"/><ellipse cy="394" rx="21" ry="23"/></g>
<path d="M-36 402Q-34 438 0 440Q34 438 36 402" fill="none" stroke="#2b1d24" stroke-width="3" stroke-linecap="round"/>
</g>
</defs>
