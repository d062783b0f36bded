// Searches for a gearbox between a request's transactions. One that ran in a transaction would hold
// up its core, and would be done again each time that the transaction conflicted with another.
import error
import type_parts
import server/db { Tx }
import server/http { Input, MaybeStaff }
import server/marks
import server/repeats
import server/row_ids
import server/verbs { Caller, Outcome }
import ./access { Login, Member }
import ./design { Design }
import ./proposal { Proposal, Wish, propose }
import ./stock { Bin }

// ## A search and its result

pub type Search { plan: Design, wish: Wish, bins: List<Bin> }

pub type Searched { search: Search, proposal: Proposal }
  claim propose(@search.plan, @search.wish, @search.bins) returns chosen and chosen == @proposal

// Returns what the last search proposed, if that will still do, or else fails with a new Search.
// Other changes to the stock count as coming after the wish, or a busy cupboard could starve it.
pub fn proposal_for(searched: Searched?, plan: Design, wish: Wish, bins: [Bin]) -> Proposal {
  claim if succeeds {
    searched is some(done)
      and propose(plan, wish, done.search.bins) returns chosen
      and chosen == result
      and result.gearbox.is_in_stock(bins)
  }

  claim if fails Search(next) { next == Search { plan, wish, bins } }

  if searched is some(done)
      and done.search.plan == plan
      and done.search.wish == wish
      and done.proposal.gearbox.can_be_taken_from(bins) {
    return done.proposal
  }

  fail Search { plan, wish, bins }
}

// Runs it on a helper thread. If the wish can't be met, this fails with its refusal.
fn run(request: http.Request, search: Search) -> Searched {
  request.compute(() => {
    Searched { search, proposal: propose(search.plan, search.wish, search.bins) }
  })
}

// ## Routes that search

// Like `router.change`, but if the handler fails with a Search, it's rolled back, the search is
// run, and it's called again with the result. So all of its checks are made again after the wait.
pub inline fn add_change<A: record of Input, O: row_ids.Searchable + Outcome of db.Recorded>(
  edit router: http.Router<Login>,
  route: Route<A>,
  handler: pure fn(
    Member,
    edit Tx,
    Searched?,
    ..A,
  ) -> O fails error.Error | Search allowing marks.InTx,
) {
  from handler

  router.writes(route.planned, call => {
    Member.enter(call.verified(), call.request)
    key = repeats.key_sent(call)
    var searched: Searched? = none
    loop {
      return verbs.change_once<http.Router<Login>, Member, A, O, Search>(
        call,
        key,
        :optional,
        (member, tx) => handler(member, edit tx, searched, ..call.inputs<A>()),
      ) catch Search(search) {
        searched = run(call.request, search)
        continue
      }
    }
  })
}

type Planned = http.Planned<http.Writes, MaybeStaff<Login>>

// A method and a path, which is checked against the handler's inputs, A.
pub type Route<A> { planned: read Planned }

pub Route<A: record of Input> is FromLiteral<()> {
  fn plan(pieces: [Str], _known: [type_parts.Nothing?]) -> Planned fails type_parts.Refused {
    http.plan<http.Writes, Login, MaybeStaff<Login>>(pieces[0], Member.checks, http.taken_by<A>)
  }

  fn fill(planned: Planned, .._holes: ()) -> Route<A> { Route { planned } }
}
