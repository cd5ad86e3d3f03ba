// The scheduler's report on the pending swaps.
import json { Json }
import server/db { Page }
import server/http { Staff }
import server/owned
import server/verbs { Verbs }
import ./access { ProposalId, TeacherId, User }
import ./contests { Contest }
import ./database
import ./inputs { QueryOnly }
import ./proposal_rows

pub fn add_routes(edit router: http.Router<User>) {
  // The report reads every pending swap. If 200 teachers all spend their quota on the longest
  // cycles, that takes seconds, and more memory than a request usually gets.
  options = http.Options { cpu: 5s, memory: 1 << 30, slow: :finish }
  router.with(options, group => group.read("GET /competition", report))
}

data Standing is Json {
  proposal_id: ProposalId,
  expires_at: Moment,
  needs_consent_from: List<TeacherId>,
  contests: List<Contest>,
}

type Paging = owned.Wanted<20>

// Each swap on the page is compared with all that are pending, and not only with those on the page.
fn report(
  scheduler: Staff<User>,
  request: http.Request,
  _takes: QueryOnly<Paging>,
  paging: Paging,
) -> Page<Standing> {
  (pending, bids) = db.snapshot(tx => {
    now = database.now(edit tx)
    proposals = access.all_proposals(scheduler)
    (
      proposal_rows.page(edit tx, proposals, :pending, now, paging.page()),
      proposal_rows.pending_bids(edit tx, proposals, now),
    )
  })

  items = request.compute(() => pending.items.map(proposal => Standing {
    proposal_id: proposal.id,
    expires_at: proposal.expires_at,
    needs_consent_from: proposal.needs_consent_from,
    contests: contests.contests_of(proposal.id, bids),
  }))

  Page { items, next: pending.next }
}
