// What the table of link usage counts, and why its columns add up. Nothing here runs.
import idmap { Id }
import ./mesh { Link }
import ./trace { Event, Setting, connected_path, keeps_rules, path_after }
import ./trunks { Trunks, size_of, uses }

pub spec fn setups(events: [Event], link: Id<Link>) -> Int {
  events.count(event => event is :setup(hop, _) and hop.link == link)
}

pub spec fn times_full(events: [Event], link: Id<Link>) -> Int {
  events.count(event => event is :link_full(hop) and hop.link == link)
}

pub spec fn crankbacks(events: [Event], link: Id<Link>) -> Int {
  events.count(event => event is :crankback(hop, _) and hop.link == link)
}

pub spec fn connects(events: [Event], link: Id<Link>) -> Int {
  events.count(event => event is :connect(hop) and hop.link == link)
}

// Each setup over a link is answered by one crankback or one connect.
pub spec fn is_balanced(events: [Event]) -> Bool {
  every link: Id<Link> {
    setups(events, link) == crankbacks(events, link) + connects(events, link)
  }
}

// No setup seizes a circuit beyond its link's size.
pub spec fn is_within_sizes(trunks: Trunks, events: [Event]) -> Bool {
  every event in events {
    if event is :setup(hop, seized) { seized <= size_of(trunks, hop.link) }
  }
}

pub proof fn setup_is_balanced_and_within_sizes(setting: Setting, events: [Event]) {
  require keeps_rules(setting, events), connected_path(events) == path_after(events)
  claim is_balanced(events) and is_within_sizes(setting.trunks, events)

  prove every link: Id<Link> {
    setups(events, link) == crankbacks(events, link) + connects(events, link)
  } by {
    paths_match_counts(setting, events, link)
  }
}

proof fn paths_match_counts(setting: Setting, events: [Event], link: Id<Link>) {
  require keeps_rules(setting, events)
  claim uses(path_after(events), link) == setups(events, link) - crankbacks(events, link)
  claim uses(connected_path(events), link) == connects(events, link)

  if not events.is_empty() { paths_match_counts(setting, events[..events.size - 1], link) }
}
