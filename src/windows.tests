test "a name is reserved by its part before any dot, less closing spaces" {
  ending = each("", ".txt", "  ", " .tar.gz", ".")
  for word in ["con", "PRN", "Aux", "nuL", "com0", "COM1", "lpt9"] {
    expect is_reserved(word + ending) and unreserve(word + ending) == "_{word}{ending}"
  }

  for word in ["", "cón", "com", "com10", "com¹", "coệ", " con", "con\t", "con mèo", "a.con"] {
    expect not is_reserved(word + ending) and unreserve(word + ending) == word + ending
  }
}
