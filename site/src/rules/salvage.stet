// Picks what can still be read out of saved JSON that can't be read as a whole.
import json { Json }

// A name that's repeated, or nesting that's too deep, only spoils the part that it's in.
pub fn parse(text: Str) -> json.Doc? {
  json.parse_with(text, json.Options { allow_duplicates: true, keep_deeper_raw: true }) catch _ {
    none
  }
}

// The items that can be read, in their order.
pub fn items<T: Json + Owned>(list: json.Node) -> List<T> {
  (list.as_list() else return []).filter_map(item => json.try_decode<T>(item.json()))
}
