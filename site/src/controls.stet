// Small controls that several panels use.

pub view IconButton(label: Str, children: view(), ...button) {
  <button type="button" class="ghost icon small" aria-label={label} data-tip={label} ...>
    children()
  </button>
}
