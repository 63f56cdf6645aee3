// Applies a policy to both releases, which leaves them ready to be compared.
import ./lexer { Invalid }
import ./policy { Entry, Policy }
import ./redirects { Redirect }
import ./release { Release }
import ./walk { Releases }

// `newer` is as old programs see it, with each redirect's target under the old name. `used` has
// the position of each entry that has been of use so far.
pub data Prepared { older: Release, newer: Release, used: Set<Size> }

pub fn Prepared.releases(self) -> Releases { Releases { older: @older, newer: @newer } }

// The policy asks for a function whose declarations disagree.
pub type Refusal = in_older(Invalid) | in_newer(Invalid)

// The policy was applied to one release, and gave the other.
spec fn was_applied(rules: Policy, given: Release, left: Release) -> Bool {
  any Policy.apply(own, release, _) returned applied {
    own.entries == rules.entries and identical((release, applied.release), (given, left))
  }
}

// These are the policy's redirects between two releases.
spec fn were_found(
  rules: Policy,
  older: Release,
  newer: Release,
  sent: Map<Str, Redirect>,
) -> Bool {
  any redirects.find(entries, had, has) returned found {
    entries == rules.entries and identical((had, has, found), (older, newer, sent))
  }
}

pub fn prepare(rules: Policy, take older: Release, take newer: Release) -> Prepared {
  from rules, older, newer

  // The policy was applied to each release, and then the new one followed its redirects.
  claim if succeeds { was_applied(rules, old older, result.older) }
  claim if succeeds {
    any redirects.follow(sent, applied) returned as_called {
      was_applied(rules, old newer, applied)
        and were_found(rules, result.older, old newer, sent)
        and identical(as_called, result.newer)
    }
  }

  // An empty policy changes neither release, and no policy makes a release differ from itself.
  claim if rules.entries.is_empty() {
    succeeds and identical((result.older, result.newer), (old older, old newer))
  }

  claim if succeeds and identical(old older, old newer) { identical(result.older, result.newer) }

  // `opaque` only speaks for the old release, so both go by its handles' names. Applying a policy
  // changes neither those nor which functions are declared, so the order of these steps only
  // decides which refusal comes first.
  old_handles = policy.handle_names(older)
  had = rules.apply(older, old_handles) catch Invalid(e) { fail Refusal.in_older(e) }
  redirected = redirects.find(rules.entries, had.release, newer) catch Invalid(e) {
    fail Refusal.in_newer(e)
  }

  has = rules.apply(newer, old_handles) catch Invalid(e) { fail Refusal.in_newer(e) }

  var used = take had.used
  for _, redirect in redirected { used.add(redirect.position) }
  Prepared { older: take had.release, newer: redirects.follow(redirected, take has.release), used }
}
