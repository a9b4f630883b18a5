// The parts that every band of the chart is made from.
import ./days { Day }
import ./layout { start_of }
import ./state

// A label, and a track on which the days run from left to right.
pub view Band(label: view(), children: view(), ...li) {
  <li class="band" ...>
    <div class="band-label">label()</div>
    <div class="track">children()</div>
  </li>
}

pub view Caption(title: Str, figure: Str, note: Str) {
  <span class="caption">
    <strong>{title}</strong> " " <span>{figure}</span> " " <small>{note}</small>
  </span>
}

// Covers a track from the start of one day to the end of another.
pub view Stretch(first: Day, last: Day, ...div) {
  left = start_of(first, state.today)
  width = start_of(last + 1, state.today) - left
  if width > 0.0 {
    <div class="stretch" style.left="{left}%" style.width="{width}%" ...></div>
  }
}
