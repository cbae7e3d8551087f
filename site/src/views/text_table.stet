// A table of plain text, in the order that it's given.
import fields
import extra/data_table { Query, column }

pub data Heading { label: Text, is_number: Bool = false }
pub data Listing { title: Text, headings: List<Heading>, rows: List<List<Text>> }

// A data_table has pages unless it's told otherwise, and a crew has to see every row.
pub const one_page = Query { page_size: 0xffff_ffff }

data Row { index: Size }
Row is fields.Fields

pub view TextTable(listing: Listing, ...div) {
  live columns = List.filled_by(listing.headings.size, index => {
    heading = listing.headings[index]
    column("column{index}", heading.label, numeric: heading.is_number, has_data: false)
  })
  live rows = List.filled_by(listing.rows.size, index => Row { index })
  live table = data_table.table(@rows, row => "{row.index}", @columns, one_page)

  <data_table.Table table={@table} label={listing.title} cards={false} ...>
    view cell(row, field) {
      index = @columns.find_where(each => each.field == field) else return
      "{listing.rows.get(row.index)?.get(index) else ""}"
    }
  </data_table.Table>
}
