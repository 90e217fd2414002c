// The guests who have asked for a place, and the organizer's buttons to answer them.
import ../../share/names { isolated }
import ../../src/requests { ListedRequest }
import ./people { Initials }

pub view RequestList(trip_id: Str, listed: [ListedRequest]) {
  <section class="requests">
    <hgroup>
      <h2>"Requests for a place"</h2>
      <p>
        "A guest whom you approve can join, and release whoever is then first in line. Only you see these addresses."
      </p>
    </hgroup>
    <ul class="list">
      for request in listed { <RequestRow trip_id={trip_id} request={request}/> }
    </ul>
  </section>
}

view RequestRow(trip_id: Str, request: ListedRequest) {
  <li>
    <Initials name={request.name}/>
    <div class="guest">
      <b>{isolated(request.name)}</b>
      <small>{request.address}</small>
      if not request.address.bytes.is_ascii() {
        <p class="alert warning">
          "This address has unusual characters, so it may imitate another. Check with your friend before you approve it."
        </p>
      }
    </div>
    <span class="row end">
      match request.status {
        :unanswered => <span class="badge warning">"Unanswered"</span>
        :approved => <span class="badge success">"Approved"</span>
        :declined => <span class="badge">"Declined"</span>
      }
      <button
        aria-label="Approve {request.address}"
        disabled={request.status is :approved}
        on.click={await Server.requests.answer(trip_id, request.id, true)}
      >
        "Approve"
      </button>
      <button
        aria-label="Decline {request.address}"
        disabled={request.status is :declined}
        on.click={await Server.requests.answer(trip_id, request.id, false)}
      >
        "Decline"
      </button>
    </span>
  </li>
}
