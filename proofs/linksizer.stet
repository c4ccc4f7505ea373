// The steps behind the claims of linksizer.stet.

part of linksizer

proof fn writes_are_all_there(study: Sizer) {
  claim is_permutation(study.writes(), study.ledger.writes_with(study.waiting))
}
