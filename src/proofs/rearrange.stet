// What stays true as find_chain follows a chain, whose next call is the one on `link`.
part of rearrange

// The next call is a new one, and the one that displaces it is in the chain already.
spec fn Chain.leads_to_a_new_call(self, calls: [Call], link: Link) -> Bool {
  every i, call in calls {
    if call.ends.unit(link.side) == link.unit {
      (call.middle != link.middle or not @members.has(i))
        and (call.middle != @opposite(link.middle) or @members.has(i))
    }
  }
}

// Only the next call is displaced by the chain and still missing from it.
spec fn Chain.lacks_only_the_call_on(self, calls: [Call], link: Link) -> Bool {
  every i, a in calls {
    every j, b in calls {
      if @members.has(i) and (@displaces(a, b, :entry) or @displaces(a, b, :exit)) {
        @members.has(j)
          or (link.carries(b)
            and a.ends.unit(link.side) == link.unit
            and a.ends.unit(link.side.other()) != b.ends.unit(link.side.other()))
      }
    }
  }
}

// The chain begins at the end on side `start`, and never reaches the other.
spec fn Chain.runs_from_the_near_end(
  self,
  calls: [Call],
  ends: Ends,
  start: Side,
  link: Link,
) -> Bool {
  (every i, call in calls {
    if call.is_on(start, ends.unit(start), @wanted) { @members.has(i) or link.carries(call) }
  })
    and (link.side == start or link.unit != ends.unit(link.side))
    and every i in @members {
      calls[i].ends.unit(start.other()) != ends.unit(start.other())
    }
}

// Each call has to move, because it's in the new call's way or an earlier one displaces it.
spec fn Chain.is_forced_up_to(self, calls: [Call], ends: Ends, start: Side, link: Link) -> Bool {
  @is_forced(calls, ends)
    and ((link.side == start and link.unit == ends.unit(start))
      or any i in @members { calls[i].is_on(link.side, link.unit, @opposite(link.middle)) })
}
