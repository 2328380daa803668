// Words between two laurel branches, as on a festival poster.
pub view Laurels(children: view()) {
  <div class="laurels">
    <Branch/>
    <div class="honour">children()</div>
    <Branch/>
  </div>
}

view Branch() {
  <svg viewBox="0 0 44 100" aria-hidden="true">
    <path d="M40 94 A52 52 0 0 1 26 12" fill="none" stroke="currentColor" stroke-width="1.2"/>
    // The stem is part of a circle, so each pair of leaves is the same pair, turned about its
    // center.
    for step in 0..7 {
      <g transform="rotate({step * 14 - 46} 64 48) translate(12 48)">
        <path d="M0 0 Q-10 -3 -9 -15 Q0 -10 0 0"/>
        <path d="M0 0 Q9 -3 9 -13 Q1 -9 0 0"/>
      </g>
    }
    <path d="M26 12 Q26 3 35 1 Q34 10 26 12"/>
  </svg>
}
