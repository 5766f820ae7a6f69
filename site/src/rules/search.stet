import text_search
import unicode
import ./records { ColonyId, Records }
import ./words

// The colonies whose tag, pallet or yard matches any of the terms, which are separated by commas.
// It's none if there are no terms.
pub fn matches(records: Records, query: Str) -> Set<ColonyId>? {
  terms =
    query.split(',').list().map(term => unicode.trim(term)).filter(term => not term.is_empty())
  if terms.is_empty() { return none }
  Set.of(records.colony_ids().filter(colony => terms.any(term => is_match(records, colony, term))))
}

fn is_match(records: Records, colony: ColonyId, term: Str) -> Bool {
  text_search.contains(records.tag(colony), term)
    or words.pallet(records.colonies[colony].pallet).equals_no_case_ascii(term)
    or text_search.contains(records.yards[records.yard_of(colony)].name, term)
}
