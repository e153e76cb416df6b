// Choosing a size, and showing how full a box is.
import ../../share/plan { Box }
import ../../share/space { BoxSize, ThingSize, count_spaces }

pub view ThingSizeField(...select) {
  <div>
    <label>
      "Size"
      <select ...>
        for size in ThingSize.all {
          <option value={size.name}>{thing_size_text(size)}</option>
        }
      </select>
    </label>
  </div>
}

pub view BoxSizeField(...select) {
  <div>
    <label>
      "Box size"
      <select ...>
        for size in BoxSize.all {
          <option value={size.name}>
            if size.spaces is some(spaces) {
              "{size.label} · {count_spaces(spaces)}"
            } else {
              {size.label}
            }
          </option>
        }
      </select>
    </label>
  </div>
}

// As in "Medium · 3 spaces".
pub fn thing_size_text(size: ThingSize) -> Text { "{size.label} · {count_spaces(size.spaces)}" }

pub view SpaceUsed(box: Box) {
  used = box.spaces_used()

  <p class="space-used">
    if box.size.spaces is some(spaces) {
      <span>"{used} of {spaces} spaces used"</span>
      // The words already say it.
      <progress value={used} max={spaces} aria-hidden="true"></progress>
    } else {
      <span>"{count_spaces(used)} used"</span>
    }
  </p>
}
