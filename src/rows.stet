import ./packed { PackedBatch }
import ./quantity { Quantity }
import ./spec/model { Exact }

// The quantities that a run was given, in either form.
pub type Rows = listed([Quantity]) | packed(read PackedBatch)

internal fn Rows.size(self) -> Size {
  match self {
    :listed(quantities) => quantities.size
    :packed(batch) => batch.size()
  }
}

internal spec fn Rows.items(self) -> [Exact] {
  opaque

  claim result.size == @size()

  match self {
    :listed(quantities) => quantities.map(quantity => quantity.exact())
    :packed(batch) => range_list(0, batch.size()).map(i => batch.item(i))
  }
}

internal inline fn Rows.at(self, index: Int) -> Quantity {
  claim 0 <= index < @size() and result.exact() == @items()[index]

  match self {
    :listed(quantities) => quantities[index]
    :packed(batch) => batch.at(index)
  }
}
