// Gives a route one name on both of the sheets that have routes.
import unicode
import ./cells { without_zeros }

// How each route was first spelled, by a key that ignores case and leading zeros.
pub type RouteNames { by_key: Map<Text, Text> }

pub fn RouteNames.new() -> RouteNames { RouteNames { by_key: Map() } }

pub fn RouteNames.name(edit self, written: Str) -> Text {
  if written.is_empty() { return "No route" }
  @by_key.get_or_insert(unicode.name_key(without_zeros(written)), written)
}
