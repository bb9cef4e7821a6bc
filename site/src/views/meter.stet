import ../state

// A month's coverage, with a mark where the bar is.
pub view CoverageMeter(label: Str, covered: Int) {
  <span class="meter" class.short={covered < state.bar}>
    <span class="meter-label">{label}</span>
    <span class="track">
      <span class="fill" style.width="{covered}%"></span>
      <span class="bar" style.left="{state.bar}%"></span>
    </span>
    <b>"{covered}%"</b>
  </span>
}
