pub view Legend(has_crossings: Bool = false, goes_past_curb: Bool = false) {
  <ul aria-label="Legend" class.long={has_crossings}>
    <li><i class="push" aria-hidden="true">"›"</i>"Push this way"</li>
    <li><i class="haul"></i>"Haul away"</li>
    <li><i class="clear"></i>"Keep clear"</li>
    if has_crossings {
      <li class="crossing">
        <svg viewBox="0 0 16 8" aria-hidden="true">
          <rect width="16" height="8" rx="1.7"/>
          <path d="M1.5 3.3H6V1.6L9.6 3.3h4.9v1.4H9.6L6 6.4V4.7H1.5z"/>
        </svg>
        or_curb = if goes_past_curb { " or past the curb" } else { "" }
        "Push across other pavement{or_curb}, to the pile of the line’s color"
      </li>
    }
  </ul>
}
