// The ways to replace the whole draft, and to take a copy of it.
import browser
import icons { Icon }
import uploads { FileButton }
import widgets/dialog
import widgets/menus { Menu, MenuItem }
import widgets/toasts
import ../rules/drafts { Draft }
import ../rules/samples
import ../rules/sharing

pub view Toolbar(edit draft: Draft, is_changed: Bool) {
  action start_from(other: Draft) {
    skip if running

    if is_changed
        and not await dialog.confirm(
          "Replace your unsaved changes?",
          accept: "Replace",
          is_destructive: true,
        ) {
      return
    }

    @draft = other
  }

  action open(file: File) {
    skip if running

    match sharing.read(await Files.read_text(file) else "") {
      some(opened) => start_from(opened)
      none => toasts.show("That file isn't a recall from this page.", kind: :error)
    }
  }

  <div class="row">
    <Menu>
      view label() { "Start from"<Icon name={icons.chevron_down}/> }
      <MenuItem on.click={start_from(samples.blank())}>"A blank recall"</MenuItem>
      <MenuItem on.click={start_from(samples.kettles())}>"The kettle sample"</MenuItem>
      <MenuItem on.click={start_from(samples.oat_bars())}>"The oat bar sample"</MenuItem>
    </Menu>
    <FileButton accept=".json" multiple={false} on.files={for file in value { open(file) }}>
      <Icon name={icons.folder_open}/>"Open"
    </FileButton>
    <button on.click={Files.download(File([sharing.write(@draft)], "recall.json"))}>
      <Icon name={icons.download}/>"Download"
    </button>
  </div>
}
