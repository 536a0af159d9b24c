// Where volunteers read what has been written lately, and look again at what they've hidden.
import extra/data_table/pagination { Pagination }
import widgets/tabs
import ../../src/moderation { Shelf }
import ./layout { Layout }
import ./review_card { ReviewCard }

table shelf_label(shelf: Shelf) -> Str {
  :newest => "Newest"
  :hidden => "Hidden"
  :edited => "Edited since hidden"
}

table empty_text(shelf: Shelf) -> Str {
  :newest => "Nobody has written a review yet."
  :hidden => "No review is hidden."
  :edited => "No hidden review is waiting for a second look."
}

view ModerationScreen(edit shelf: Shelf = :newest, edit page: Int = 1) at "/moderation" in Layout {
  live queue = await Server.moderation.queue(@shelf, @page)

  <title>"Moderation"</title>
  <hgroup>
    <h1>"Moderation"</h1>
    <p>
      "Hide a review that's abusive, or isn't about a real night. Only its author can change its words."
    </p>
  </hgroup>
  <tabs.Tabs
    id="shelves"
    aria-label="Which reviews"
    items={Shelf.all}
    selected={@shelf}
    on.select={(@shelf, @page) = (value, 1)}
  >
    view label(item) {
      {shelf_label(item)}
      if item == :edited and @queue.edited_count > 0 {
        <span class="badge warning">"{@queue.edited_count}"</span>
      }
    }
  </tabs.Tabs>
  <tabs.Panel id="shelves" class="stack">
    if @queue.reviews.is_empty() { <p class="empty">{empty_text(@shelf)}</p> }
    for listed in @queue.reviews key "{listed.review.hostel_id} {listed.review.author_id}" {
      <div class="card stack moderated">
        <p><a href="/hostels/{listed.review.hostel_id}">"{listed.hostel}, {listed.town}"</a></p>
        <ReviewCard review={listed.review}/>
      </div>
    }
    if @queue.position.page_count > 1 {
      <Pagination
        page={@queue.position.page}
        page_count={@queue.position.page_count}
        on.change={@page = value}
      />
    }
  </tabs.Panel>
}
