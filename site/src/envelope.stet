// The app's picture: a letter under a wax seal, or drawn out of its envelope.
pub view Envelope(is_open: Bool = false) {
  <svg class="envelope" viewBox="0 0 200 170" aria-hidden="true">
    if is_open {
      <path d="M14 58 100 4 186 58V150H14Z" fill="#d9c49a"/>
      <rect x="32" y="16" width="136" height="120" rx="3" fill="#fffdf7" stroke="#d9c49a"/>
      <path
        d="M50 38H110M50 54H150M50 66H150M50 78H138M74 90H124"
        stroke="#a79fbd"
        stroke-width="3"
        stroke-linecap="round"
      />
      <path
        d="M14 58 100 116 186 58V162H14Z"
        fill="#f1e3c4"
        stroke="#c9b286"
        stroke-linejoin="round"
      />
      <path d="M14 162 82 104M186 162 118 104" stroke="#c9b286"/>
    } else {
      <rect x="14" y="28" width="172" height="114" rx="4" fill="#f1e3c4" stroke="#c9b286"/>
      <path d="M15 141 82 82M185 141 118 82" stroke="#c9b286"/>
      <path d="M15 29 100 98 185 29Z" fill="#e8d6af" stroke="#c9b286" stroke-linejoin="round"/>
      <circle cx="100" cy="94" r="20" fill="#9c2f3b"/>
      <circle cx="100" cy="94" r="14.5" fill="none" stroke="#c25a63" stroke-width="1.5"/>
      <path
        d="M100 84 102.8 91.2 110 94 102.8 96.8 100 104 97.2 96.8 90 94 97.2 91.2Z"
        fill="#f1cfc4"
      />
    }
  </svg>
}
