// Pages for the lists that a large file makes long.
import extra/data_table/pagination { Pagination }
import ../opened/dataset { most_districts }

// A region's districts always fit on one page.
pub const rows_a_page = most_districts

// A table with more rows than this, which only a file has, keeps its headings in sight.
pub const rows_in_sight = 20

// Pages count from 1.
pub fn page_of<T: Copy + Owned>(items: [T], page: Int, page_size: Int) -> List<T> {
  items[min((page - 1) * page_size, items.size)..min(page * page_size, items.size)]
}

pub view Pager(edit page: Int, count: Size, page_size: Size, label: Str) {
  if count <= page_size { return }

  (first, last) = ((@page - 1) * page_size + 1, min(@page * page_size, count))

  <div class="row pager">
    <span class="hint">
      "Facilities {first.with_commas()}–{last.with_commas()} of {count.with_commas()}"
    </span>
    <Pagination
      class="end"
      page={@page}
      page_count={count.ceil_div(page_size)}
      label={label}
      on.change={@page = value}
    />
  </div>
}

expect [1, 2, 3].map(page => page_of([7, 8, 9], page, 2)) == [[7, 8], [9], []]
