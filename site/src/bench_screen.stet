// Every job in the shop, sorted onto shelves by who has to act next.
import icons { Icon }
import extra/data_table { DataTable, Query, column }
import widgets/relative_time { RelativeTime }
import widgets/tabs
import ../../share/money { dollars }
import ../../src/bench { BenchJob, Counts, Shelf }
import ../../src/people
import ./computers { KindIcon }
import ./layout { Shell }
import ./phases { PhaseBadge }

view BenchScreen(
  edit shelf: Shelf = :to_do,
  edit search: Text = "",
  edit sort: Text = "",
  edit page: Int = 1,
  edit page_size: Int = 25,
) at "/bench" in Shell {
  live counts = await Server.bench.counts()
  live disabled_ids = await Server.people.disabled_ids()
  live found = await Server.bench.list(@shelf, Query {
    search: @search,
    sort: @sort,
    page: @page,
    page_size: @page_size,
  })

  live query = Query { search: @search, sort: @sort, page: @page, page_size: @page_size }
  live table = data_table.table(
    @found.rows,
    job => job.id,
    columns(),
    @query,
    default_sort: "ticket",
    server_total: @found.total,
    is_loading: @found.query != @query,
    on.query: (@search, @sort, @page, @page_size) =
      (value.search, value.sort, value.page, value.page_size),
  )

  <title>"Bench"</title>
  <main class="flow">
    <h1>"Bench"</h1>
    <tabs.Tabs
      id="shelves"
      aria-label="Shelves"
      items={Shelf.all}
      selected={@shelf}
      on.select={(@shelf, @page) = (value, 1)}
    >
      view label(it) { {shelf_label(it, @counts)} }
    </tabs.Tabs>
    <tabs.Panel id="shelves">
      <DataTable table={@table} label="Jobs" empty={when_empty(@shelf)}>
        view cell(job, field) {
          <Cell job={job} field={field} disabled_ids={@disabled_ids}/>
        }
      </DataTable>
    </tabs.Panel>
  </main>
}

fn columns() -> List<data_table.Column> {
  [
    column("model", "Computer", cell_class: "wrap"),
    column("ticket", "Ticket"),
    column("customer", "Customer", cell_class: "wrap"),
    column("phase", "Status"),
    column("bill", "Bill"),
    column("cleared", "Cleared", cell_class: "wide-only"),
    column("ceiling", "Ceiling"),
    column("checked_in_at", "Checked in", cell_class: "wide-only"),
  ]
}

fn shelf_label(shelf: Shelf, counts: Counts) -> Text {
  match shelf {
    :to_do => "To do ({counts.to_do})"
    :waiting => "Waiting ({counts.waiting})"
    :pickup => "Pickup ({counts.pickup})"
    :every_job => "All jobs"
  }
}

table when_empty(shelf: Shelf) -> Str {
  :to_do     => "There's nothing to work on."
  :waiting   => "No job is waiting for its customer."
  :pickup    => "No computer is waiting to be picked up."
  :every_job => "Jobs appear here as customers check their computers in."
}

view Cell(job: BenchJob, field: Str, disabled_ids: List<Text>) {
  match field {
    "model" => <ComputerCell job={job}/>
    "ticket" => <span class="muted">"#{job.ticket}"</span>
    "customer" => {
      <span class="typed">"{job.customer} "</span>
      if disabled_ids.has(job.customer_id) { <span class="badge danger">"Disabled"</span> }
    }
    "phase" => <PhaseBadge phase={job.phase} side={:shop}/>
    "bill" => "{dollars(job.bill)}"
    "cleared" => "{dollars(job.cleared)}"
    "ceiling" => "{dollars(job.ceiling)}"
    else => <RelativeTime at={job.checked_in_at} is_past={true} class="muted"/>
  }
}

view ComputerCell(job: BenchJob) {
  <div class="computer">
    <KindIcon kind={job.kind}/>
    <div class="typed">
      <a class="row-link" href="/jobs/{job.id}">{job.model}</a>
      if job.next_step is some(title) { <small class="muted">"Next: {title}"</small> }
      if job.is_unanswered {
        <small class="unanswered"><Icon name={icons.message_circle}/>" Unanswered message"</small>
      }
      if job.has_new_turn_down {
        <small class="turned-down"><Icon name={icons.ban}/>" Work turned down"</small>
      }
    </div>
  </div>
}
