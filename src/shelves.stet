// The stories that have been set aside, each under a number that's never given again.
import json { Json }
import ./stories { Fingerprint, Story }

// A story on its way to or from the shelf, with every fingerprint that it has had. Those go where
// it goes, so that none of them can come back as another story.
pub data Bundle { story: Story, versions: List<Fingerprint> }

pub type Shelf {
  pub readonly bundles: Map<Int, Bundle> = Map(),  // by number, in no order
  pub readonly numbers: Map<Fingerprint, Int> = Map(),
  pub readonly last_number: Size = 0,
}
  claim every number, bundle in @bundles {
    1 <= number <= @last_number
      and @numbers.get(bundle.story.fingerprint) == number
      and every version in bundle.versions { @numbers.get(version) == number }
  }
  claim every version, number in @numbers {
    @bundles.get(number) is some(bundle) and bundle.versions.has(version)
  }
  // No number is given twice.
  claim every method {
    @last_number >= old @last_number
      and every number, _ in @bundles { (old @bundles).has(number) or number > old @last_number }
  }

pub Shelf is Json

pub fn Shelf.new() -> Shelf { Shelf {} }

// Returns each story with its number, the lowest first.
pub fn Shelf.listing(self) -> List<(Int, Story)> {
  @bundles.map((number, bundle) => (number, bundle.story)).sorted_by(((number, _)) => number)
}

// How many of its stories were shelved after the one that got this number.
pub fn Shelf.count_after(self, earlier: Int) -> Size {
  @bundles.count((number, _) => number > earlier)
}

pub fn Shelf.add(edit self, take bundle: Bundle) {
  proved require bundle.versions.has(bundle.story.fingerprint)
  proved require every version in bundle.versions { not @numbers.has(version) }
  claim @last_number == old @last_number + 1 and @bundles.size == (old @bundles).size + 1
  claim every number: Int {
    @bundles.get(number)
      == if number == @last_number { some(old bundle) } else { (old @bundles).get(number) }
  }

  claim every version: Fingerprint {
    @numbers.get(version)
      == if (old bundle).versions.has(version) {
        some(@last_number)
      } else {
        (old @numbers).get(version)
      }
  }

  @last_number += 1
  for version in bundle.versions { @numbers[version] = @last_number }
  @bundles[@last_number] = bundle
}

// Lets a later version of a story take its place, under its number.
pub fn Shelf.replace(edit self, number: Int, story: Story) {
  require @bundles.has(number)
  proved require @numbers.get(story.fingerprint) is none
    or @numbers.get(story.fingerprint) == number
  claim @bundles.get(number)?.story == story and @last_number == old @last_number
  claim every other: Int {
    other == number or @bundles.get(other) == (old @bundles).get(other)
  }

  claim every version: Fingerprint {
    @numbers.get(version)
      == if version == story.fingerprint { some(number) } else { (old @numbers).get(version) }
  }

  edit bundle = @bundles[number]
  bundle.story = story
  bundle.versions.push_unique(story.fingerprint)
  @numbers[story.fingerprint] = number
}

pub fn Shelf.remove(edit self, number: Int) -> Bundle {
  require @bundles.has(number)
  claim (old @bundles).get(number) == result and @last_number == old @last_number
  claim every other: Int {
    @bundles.get(other) == if other == number { none } else { (old @bundles).get(other) }
  }

  claim every version: Fingerprint {
    @numbers.get(version)
      == if result.versions.has(version) { none } else { (old @numbers).get(version) }
  }

  bundle = @bundles.swap_remove(number) else panic("it's on the shelf")
  for version in bundle.versions { @numbers.swap_remove(version) }
  bundle
}
