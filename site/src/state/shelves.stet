// Small values that the browser keeps as JSON, each under a prefix and a key. Unlike the records'
// storage, this kind says at once whether a write worked.
import json { Json }
import page
import storage
import tab

// A value that can't be read counts as missing.
pub helper shelf<T: Json + Copy + Owned>(area: page.StorageArea, prefix: Str) {
  // What this tab has heard of, by key.
  pub var all = read_all()

  live other_tabs = storage.watch(prefix, on.outside_change: read_again())

  // A tab that the browser has frozen hears nothing.
  task catch_up {
    run while tab.visible

    read_again()
  }

  // Even those whose values can't be read.
  pub fn stored_keys() -> List<Text> {
    Storage.keys(area).filter_map(stored => Text(try stored.strip_prefix(prefix)))
  }

  // This asks the browser itself, since `all` may not have heard of another tab's write yet.
  pub fn read(key: Str) -> T? { json.try_decode<T>(try Storage.get(area, "{prefix}{key}")) }

  // Returns whether it worked. It isn't in `all` until it's read again.
  pub fn write(key: Str, value: T) -> Bool {
    Storage.set(area, "{prefix}{key}", json.encode(value))
  }

  pub fn remove(key: Str) {
    _ = Storage.set(area, "{prefix}{key}", none)
    _ = @all.swap_remove(key)
  }

  pub fn read_again() { @all = read_all() }

  pub fn read_one_again(key: Str) {
    if read(key) is some(value) { @all[key] = value } else { _ = @all.swap_remove(key) }
  }

  fn read_all() -> Map<Text, T> {
    var found = Map<Text, T>()
    for key in stored_keys() {
      if read(key) is some(value) { found[key] = value }
    }

    found
  }
}
