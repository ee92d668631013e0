// The page's state. It is saved after every change, and is the same in every tab.
import storage
import ./rules/keepsakes { Keepsakes }
import ./rules/poem { Pattern }

live saved = storage.slot("waterfall", Keepsakes {})

pub live desk = @saved.value.desk

pub fn begin(pattern: Pattern) {
  seed = u32.wrap(Random.below(1 << 32))
  @saved.change(it => it.begin(pattern, seed))
}
