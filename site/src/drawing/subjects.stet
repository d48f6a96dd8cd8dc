// The figures of a placeholder. Each is drawn 100 high, with its feet at the origin.
import ./motif { Subject }

const person_spacing = 36.0

pub table least_width(subject: Subject) -> F64 {
  :people or :lighthouse => 44.0
  else                   => 100.0
}

// A wider space holds more people.
pub view Figure(subject: Subject, width: F64, variety: Int) {
  match subject {
    :people => <People
      count={((width - 8.0) / person_spacing).to_int_clamped(1, 9)}
      variety={variety}
    />
    :dog => <Dog/>
    :cake => <Cake/>
    :boat => <Boat/>
    :tent => <Tent/>
    :lighthouse => <Lighthouse/>
  }
}

view People(count: Int, variety: Int) {
  for index in 0..count {
    x = (F64(index) - F64(count - 1) / 2.0) * person_spacing
    height = [1.0, 0.68, 0.94, 0.58][index % 4]
    look = (variety + index) % 5
    <g class="person look-{look}" transform="translate({x} 0) scale({height})">
      <ellipse class="shadow" cy="-2" rx="19" ry="2"/>
      <path class="legs" d="M-6 -38V-5M6 -38V-5"/>
      <path class="arms" d="M-11 -66L-18 -42M11 -66L18 -42"/>
      if look % 2 == 1 {
        <path class="hair" d="M-14 -70V-86a14 14 0 0 1 28 0V-70z"/>
        <path class="clothes" d="M-12 -66q0 -7 12 -7t12 7l4 40h-32z"/>
      } else {
        <rect class="clothes" x="-13" y="-73" width="26" height="39" rx="7"/>
      }
      <circle class="skin" cy="-85" r="11.5"/>
      <path class="hair" d="M-12.5 -85a12.5 13.5 0 0 1 25 0q-5 -2 -8 -6q-7 5 -17 6z"/>
      <path class="face" d="M-4 -84v.6M4 -84v.6M-3 -79.5q3 2.5 6 0"/>
    </g>
  }
}

view Dog() {
  <ellipse class="shadow" cy="-3" rx="44" ry="3"/>
  <path
    class="limb"
    stroke="#a8662f"
    d="M-27 -40V-7M-14 -40V-7M8 -40V-7M20 -40V-7M-30 -54q-14 -6 -13 -24"
  />
  <rect x="-35" y="-62" width="62" height="32" rx="15" fill="#c9823f"/>
  <path d="M8 -64l22 8" class="limb" stroke="#d6453d"/>
  <circle cx="22" cy="-78" r="18" fill="#c9823f"/>
  <rect x="26" y="-80" width="22" height="15" rx="7" fill="#f3dcb8"/>
  <ellipse cx="9" cy="-76" rx="7" ry="15" fill="#74421c"/>
  <circle cx="46" cy="-77" r="3.5" fill="#2c2430"/>
  <circle cx="27" cy="-85" r="2.2" fill="#2c2430"/>
}

view Cake() {
  <rect x="-50" y="-7" width="100" height="7" rx="3.5" fill="#fffaf0"/>
  <path d="M-40 -7V-39H-28V-66H28V-39H40V-7z" fill="#c2506b"/>
  <path d="M-40 -40v8q10 12 20 0q10 12 20 0q10 12 20 0q10 12 20 0v-8z" fill="#fff3dc"/>
  <path d="M-28 -67v8q7 10 14 0q7 10 14 0q7 10 14 0q7 10 14 0v-8z" fill="#fff3dc"/>
  <path d="M-15 -67v-17M0 -67v-17M15 -67v-17" stroke="#2f7f8f" stroke-width="4"/>
  for x in [-15, 0, 15] { <path d="M{x} -100q9 13 0 14q-9 -1 0 -14z" fill="#f59e1b"/> }
}

view Boat() {
  <path d="M2 -100V-26H44Q32 -70 2 -100z" fill="#fffaf0"/>
  <path d="M-4 -88V-26H-40z" fill="#f7cf6b"/>
  <path d="M-50 -21H50L34 0H-34z" fill="#b8372f"/>
}

view Tent() {
  <path d="M0 -84L50 0H-50z" fill="#e8833a"/>
  <path d="M0 -84L50 0H0z" fill="#cf6728"/>
  <path d="M0 -56L20 0H-20z" fill="#ffe9a3"/>
  <path d="M-1 -82V-100L17 -94L1 -89V-82z" fill="#fffaf0"/>
}

view Lighthouse() {
  <path d="M-9 -74H9L14 -4H-14z" fill="#fffaf0"/>
  <path d="M-10 -60H10L11 -46H-11zM-12 -32H12L13 -18H-13zM0 -100L10 -89H-10z" fill="#d6453d"/>
  <rect x="-7" y="-89" width="14" height="12" fill="#ffd95e"/>
  <path d="M-13 -78H13V-74H-13zM-22 0q2 -10 14 -8q10 -4 18 0q10 -1 12 8z" fill="#454a5c"/>
}
