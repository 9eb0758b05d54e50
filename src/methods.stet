// The three ways to reclaim memory, in the order that the picture and the map give them.
pub table Method | title: Str {
  counting       | "Reference counting"
  marking        | "Mark and sweep"
  copying        | "Copying"
}
