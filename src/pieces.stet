// A report that's cut short, or has a stray space, can leave a piece of one group that spells
// another. What may be such a piece is unread, even if it's well formed.
import ./fact { Topic }
import ./grammar
import ./observation
import ./weather
import ./wind

// Whether it may be the start of a wind, or the rest of the unread group just before it.
pub fn may_be_piece(groups: [Text], at: Int, follows_unread: Bool) -> Bool {
  require 0 <= at < groups.size

  if at == 0 { return wind.may_be_cut_short(groups[at]) }
  follows_unread and is_rest_of(groups[at - 1], groups[at])
}

// Whether a stray space may have parted this group from the unread one before it, as in FZ RA. A
// warning is still shown, since it would be worse to hide one.
pub fn is_rest_of(unread: Str, group: Str) -> Bool {
  claim every topic: Topic {
    if grammar.is_warning_group(group.bytes, topic) { not result }
  }

  conditions = weather.read(group) else []
  prove every condition in conditions {
    if weather.warning_of(condition.kind) is not none { condition.kind.topic.is_warning }
  }

  observation.is_readable(unread + group)
    and not conditions.any(condition => condition.kind.topic.is_warning)
}
