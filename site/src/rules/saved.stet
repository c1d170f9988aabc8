// The register as it's written to the browser's storage and to a backup. That text may have been
// edited by hand, or kept by a page that gave two copies one id. Refusing it would lose the whole
// register, so its ids are mended as it's read.
import ./schedule { Sittings }
import ./title { Title, differs_only_in_ids }

pub data Saved {
  titles: List<Title>,
  sittings: Sittings = Set(),
  library: Text = "",
  emails: Map<Text, Text> = Map(),
  is_sample: Bool = false,
  next_id: Int,
}

// Two titles with one id can't be mended, since a link or a letter could mean either.
pub fn Saved.mended(take self) -> Saved? {
  claim if result is some(mended) { has_sound_ids(mended.titles, mended.next_id) }

  claim if has_sound_ids(old @titles, old @next_id) {
    result is some(same) and identical(same, old self)
  }

  // Nothing changes but ids.
  claim if result is some(mended) {
    identical(mended, Saved { ..old self, titles: mended.titles, next_id: mended.next_id })
      and mended.titles.size == (old @titles).size
      and every i, title in old @titles { differs_only_in_ids(mended.titles[i], title) }
  }

  var title_ids = Set<Int>()
  for at, title in @titles {
    invariant every id in title_ids { @titles[..at].any(it => it.id == id) }

    if title_ids.has(title.id) { return none }
    title_ids.add(title.id)
    @next_id = max(@next_id, try title.id.checked_add(1))
  }

  if not are_copies_sound(@titles, @next_id) {
    @next_id = max(@next_id, renumber_copies(edit @titles))
  }

  self
}

fn are_copies_sound(titles: [Title], next_id: Int) -> Bool {
  claim result == has_sound_copies(titles, next_id)

  var places = Map<Int, (Int, Int)>()
  for i, title in titles {
    for a, receipt in title.receipts {
      invariant has_noted(places, titles, i, a, next_id)

      if receipt.id >= next_id or places.has(receipt.id) { return false }
      places[receipt.id] = (i, a)
    }
  }

  true
}

// `places` says where each id is, for just the copies before copy `a` of title `i`.
spec fn has_noted(
  places: Map<Int, (Int, Int)>,
  titles: [Title],
  i: Int,
  a: Int,
  next_id: Int,
) -> Bool {
  (every j, title in titles {
    every b, receipt in title.receipts {
      if j < i or (j == i and b < a) {
        receipt.id < next_id and places.get(receipt.id) == some((j, b))
      }
    }
  })
    and every id, place in places {
      (j, b) = place
      (j < i or (j == i and b < a))
        and titles.get(j) is some(title)
        and title.receipts.get(b)?.id == id
    }
}

// Returns the first id that's left.
fn renumber_copies(edit titles: List<Title>) -> Int {
  claim has_sound_copies(titles, result)
  claim titles.size == (old titles).size
  claim every i, title in old titles { differs_only_in_ids(titles[i], title) }

  var next_id = 1
  for at in 0..titles.size {
    titles[at].renumber_copies(next_id)
    next_id += titles[at].receipts.size
  }

  next_id
}

// No two titles share an id, nor do any two copies, and the counter hasn't reached any of them.
pub spec fn has_sound_ids(titles: [Title], next_id: Int) -> Bool {
  has_sound_copies(titles, next_id) and every i, title in titles {
    title.id < next_id and every earlier in 0..i { titles[earlier].id != title.id }
  }
}

spec fn has_sound_copies(titles: [Title], next_id: Int) -> Bool {
  every i, title in titles {
    every a, one in title.receipts {
      one.id < next_id and every j, other in titles {
        every b, another in other.receipts { one.id != another.id or (i == j and a == b) }
      }
    }
  }
}
