// Villages' names: which village a typed name means, and which names are too alike for one river.
//
// A route passes what was typed to `find`, and the answer to `known`. All the code past that takes
// only a village's own name, spelled as its river has it.
import error
import unicode
import ./river { Name, River }

// Returns the name of the village that was meant, or none. An accent may be typed as part of its
// letter or as a separate mark, but case and the accents themselves have to match.
pub fn find(river: River, typed: Name) -> Name? {
  wanted = unicode.nfc(typed)
  villages = river.villages()
  villages.first_where(village => unicode.nfc(village.name) == wanted)?.name
}

// Refuses a name that wasn't found. This is apart from `find`, since a 403 or a 404 comes first.
pub fn known(take found: Name?) -> Name {
  found else fail error.bad_request("No village has that name.", code: "no_such_village")
}

const dot_above = '\u{307}'

// Two names have the same key if they differ only in case, in how an accent is typed, or in which
// of I, ı, İ and i they have. Turkish pairs I with ı and İ with i, and other languages pair I with
// i. A name doesn't say which language it's in, so all four have to become i.
//
// `unicode.name_key` does that for I and i. It leaves ı alone, so that's replaced. It turns İ into
// an i and a separate dot above, so that dot is dropped. `unicode.nfd` first splits every accent
// from its letter, so that all this works on an accented I too.
pub fn name_key(name: Str) -> Text {
  var key = ""
  for c in unicode.nfd(unicode.name_key(name)).replace("ı", "i").chars {
    if not (c == dot_above and would_dot_an_i(key)) { key.push_char(c) }
  }

  key
}

// Whether a dot above, added to this text, would be its last i's own dot.
//
// That dot needn't come straight after the i, since NFD puts the marks below a letter before those
// above it. So this asks whether the dot gives the same NFD before and after what follows the i.
// NFD sorts it past a mark below, as in ị, but never past a letter or another mark above. So the
// dot in iż is kept, and so is one that sits on top of í's accent.
fn would_dot_an_i(text: Str) -> Bool {
  between = text.cut_last('i').1 else return false
  unicode.nfd("{between}{dot_above}") == unicode.nfd("{dot_above}{between}")
}
