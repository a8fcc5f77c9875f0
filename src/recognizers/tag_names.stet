// What a tag's name says about it. Names are in lower case.
import ../bytewise { name_set }
import ../marks { Label }

const inline_names = name_set("""
  a abbr acronym b big cite code del dfn em font i img ins kbd mark q s samp small span strike
  strong sub sup time tt u var
  """)

pub const block_names = name_set("""
  address area article aside audio base blockquote body br button canvas caption center col colgroup
  dd details dir div dl dt embed fieldset figcaption figure footer form frame frameset h1 h2 h3 h4
  h5 h6 head header hr html iframe input label legend li link main map marquee meta nav noframes
  noscript object ol option p param picture pre script section select source style summary table
  tbody td textarea tfoot th thead title tr ul video
  """)

const wiki_names = name_set("ref references gallery noinclude includeonly")

// These need no closing tag, and unlike <input> or <option> they aren't placeholders in manuals.
pub const lone_names = name_set("br hr p li dt dd tr td th")

pub fn label_of_name(name: [u8]) -> Label {
  if wiki_names.has(name) { return :mediawiki }
  if inline_names.has(name) or block_names.has(name) { :html } else { :xml }
}
