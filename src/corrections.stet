// Chooses among the versions of one notice, or of one day's price.
import ./days { Day }

// A correction has the day on which it was issued, and an original has none.
pub data Version<C> { issued: Day?, content: C }

pub type Standing =
  | current
  | superseded   // Another version was issued later.
  | duplicate    // It repeats the current version.
  | conflict     // The latest versions disagree, so none of them is used.
  | passed_over  // Its close is missing, beside a good one. Only closes.stet gives this.

// What a correction says in place of a notice's kind or a price, to withdraw it.
pub const cancel = "cancel"

// An original comes before any correction.
pub fn rank(issued: Day?) -> Int { issued else Int.min_value() }

pub spec fn is_later(one: Day?, other: Day?) -> Bool {
  one is some(day) and if other is some(other_day) { day > other_day } else { true }
}

// The standing that a version ought to have.
pub spec fn right_standing<C: Equal>(versions: [Version<C>], at: Int) -> Standing {
  version = versions.get(at) else return :current
  if any other in versions { is_later(other.issued, version.issued) } { return :superseded }
  if any other in versions {
    other.issued == version.issued and other.content != version.content
  } {
    return :conflict
  }

  if any earlier in 0..at { versions[earlier].issued == version.issued } {
    :duplicate
  } else {
    :current
  }
}

// Returns the standing of each version, in the same order.
pub fn standings<C: Equal>(versions: [Version<C>]) -> List<Standing> {
  claim result.size == versions.size
  claim every at in 0..versions.size { result[at] == right_standing(versions, at) }

  // A version is superseded if, and only if, another was issued later.
  claim every at, version in versions {
    (result[at] is :superseded) == any other in versions { is_later(other.issued, version.issued) }
  }

  // At most one is current, and none of the latest versions disagrees with it.
  claim every at, version in versions {
    if result[at] is :current {
      every other_at, other in versions {
        other_at == at
          or result[other_at] is :superseded
          or (result[other_at] is :duplicate and other.content == version.content)
      }
    }
  }

  // One is current unless the latest versions disagree.
  claim versions.is_empty() or result.has(:current) or any i, one in versions {
    any j, other in versions {
      result[i] is :conflict and result[j] is :conflict and one.content != other.content
    }
  }

  chosen = versions.find_max_by(version => rank(version.issued)) else return []
  latest = versions[chosen]
  is_disputed = versions.any(version => {
    version.issued == latest.issued and version.content != latest.content
  })

  List.filled_by(versions.size, at => {
    if versions[at].issued != latest.issued {
      :superseded
    } else if is_disputed {
      :conflict
    } else if at == chosen {
      :current
    } else {
      :duplicate
    }
  })
}
