<svg xmlns="http://www.w3.org/2000/svg" viewBox="-36 -62 72 72">
  <rect x="-36" y="-62" width="72" height="72" rx="14" fill="#f0d29a"/>
  <path fill="#5a3d28" d="M-7 1C-2 -4 -6 -10 -4 -14L-17 -27H17L5 -13C2 -8 3 -3 8 1Z"/>
  <path fill="#3f6b3a" d="M-22 -21C-35 -21 -34 -36 -24 -37C-24 -47 -14 -49 -10 -47C-6 -55 9 -54 12 -47C21 -48 26 -42 24 -37C35 -35 34 -21 22 -21Z"/>
</svg>
