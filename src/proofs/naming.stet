// Cutting and numbering a name add no character that Windows can't store.
part of naming

proof fn a_cut_keeps_characters_fit(parts: Parts, name: Str) {
  require is_made_from(parts, name)
  claim if windows.has_fit_characters(
    parts.stem.bytes + parts.serial.bytes + parts.extension.bytes
  ) {
    windows.has_fit_characters(name)
  }
}
