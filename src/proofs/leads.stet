part of leads

proof fn lists_have_what_leads_may(tree: Outline, lists: [WordList], leads: [Leads]) {
  require lists.size == leads.size, every term, each in leads { has_leads(lists[term], each) }
  claim every section: Section {
    if might_do(tree, section, leads) { would_do(tree, section, lists) }
  }
}
