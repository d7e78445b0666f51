// What the proofs of both layouts use.
part of layout

// The spots of the first few batches are as many as those batches' pieces.
proof fn spots_add_up(spots: [Spot], batches: [Batch], few: Int) {
  require 0 <= few <= batches.size
  require every i, batch in batches { spots.count(spot => spot.batch == i) == batch.count }
  claim spots.count(spot => spot.batch < few) == batches[..few].sum(batch => batch.count)

  if few > 0 { spots_add_up(spots, batches, few - 1) }
}
