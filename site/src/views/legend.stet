pub view Legend() {
  <ul aria-label="Legend">
    <li><i class="push" aria-hidden="true">"›"</i>"Push this way"</li>
    <li><i class="haul"></i>"Haul away"</li>
    <li><i class="clear"></i>"Keep clear"</li>
  </ul>
}
