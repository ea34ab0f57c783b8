import ./entries { Entry }
import ./reading { read_list }

pub fn register_of(text: Str) -> List<Entry> {
  read_list(text, :register).filter_map(line => line.as_entry())
}

pub fn walk_of(text: Str) -> List<Entry> {
  read_list(text, :walk).filter_map(line => line.as_entry())
}
