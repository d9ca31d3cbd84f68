// The edits and quotes that staff want of one deal, numbered in the order that they're made.
import ./edits { Change, Edit }
import ./offices { Office }
import ./quorum { NodeId }
import ./terms { Quote }

pub type Errand = save(Edit) | ask(Quote)

pub fn Errand.id(self) -> Int {
  match self {
    :save(entry) => entry.id
    :ask(quote) => quote.id
  }
}

pub fn Errand.region(self) -> Size {
  match self {
    :save(entry) => entry.region
    :ask(quote) => quote.region
  }
}

pub data Request { errand: Errand, made_at: Duration }

// A deal's first leader, and its edits and quotes. The id of each is its index in `requests`.
pub data Work { founder: NodeId, requests: List<Request> }

// What staff want done, before it has a number.
pub type Intent = change(Change) | quote

// A time when an office's staff come to the deal.
pub data Visit<T> { at: Duration, office: Office, purpose: T }

// `previous` is the last of the earlier requests that's an edit from this region, if there's one.
spec fn is_last_edit(earlier: [Request], region: Size, previous: Int?) -> Bool {
  (previous is not some(id)
      or (earlier.get(id)?.errand is some(:save(entry)) and entry.region == region))
    and every id, request in earlier {
      if request.errand is :save(entry) and entry.region == region {
        previous is some(last) and id <= last
      }
    }
}

// Each request's id is its index, and it names its office's previous edit.
pub spec fn are_linked(requests: [Request]) -> Bool {
  every id, request in requests {
    match request.errand {
      :save(entry) => entry.id == id and is_last_edit(requests[..id], entry.region, entry.previous)
      :ask(quote) => quote.id == id and is_last_edit(requests[..id], quote.region, quote.previous)
    }
  }
}

// Makes a request of each visit, in order of time and then of the list. It calls `intent_of` in
// that order too.
pub fn number_requests<T>(
  take visits: List<Visit<T>>,
  intent_of: fn(T) -> Intent,
) -> List<Request> {
  claim are_linked(result)

  visits.sort_by(visit => visit.at)
  var requests = List<Request>(), last_edits = Map<Size, Int>()
  for id, visit in visits {
    invariant every region: Size { is_last_edit(requests, region, last_edits.get(region)) }

    region = visit.office.region()
    previous = last_edits.get(region)
    errand: Errand = match intent_of(visit.purpose) {
      :change(change) => :save(Edit { id, region, previous, change })
      :quote => :ask(Quote { id, region, previous })
    }

    if errand is :save(_) { last_edits[region] = id }
    requests.push(Request { errand, made_at: visit.at })
  }

  requests
}
