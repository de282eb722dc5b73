// Lays each sequence out as one row that's only read forward, so the sampler needn't know about
// strands.

import ./alphabet { Partners, hidden }
import ./dataset { Dataset }
import ./sites { Site, has_window, is_open }
import ./strands { mirrored }

pub type Layout {
  pub readonly symbol_count: Size,
  // One for each sequence. Without partners it's just that sequence. With them, a hidden position
  // and the reverse complement follow, so one site in the row is one site on either strand.
  pub readonly rows: List<List<u8>>,
  pub readonly partners: Partners?,
}

pub fn Layout.new(dataset: Dataset) -> Layout {
  claim is_layout_of(result, dataset)

  rows = match dataset.partners {
    some(partners) => dataset.sequences.map(codes => end_to_end(codes, partners))
    none => copy dataset.sequences
  }

  Layout { symbol_count: dataset.symbol_count, rows, partners: dataset.partners }
}

fn end_to_end(codes: [u8], partners: Partners) -> List<u8> {
  codes + [hidden] + partners.reverse_complement(codes)
}

// Takes a site that was found in a row of `Layout(dataset)` back to the dataset's sequence.
pub fn folded(site: Site, dataset: Dataset) -> Site {
  size = dataset.sequences[site.sequence].size
  if site.end <= size { site } else { mirrored(site, 2 * size + 1) }
}

// The claims above are written in terms of these definitions.

pub spec fn is_layout_of(layout: Layout, dataset: Dataset) -> Bool {
  layout.rows.size == dataset.sequences.size and every sequence, codes in dataset.sequences {
    if dataset.partners is some(partners) {
      has_both_strands(layout.rows[sequence], codes, partners)
    } else {
      layout.rows[sequence] == codes
    }
  }
}

spec fn has_both_strands(both: [u8], codes: [u8], partners: Partners) -> Bool {
  both.size == 2 * codes.size + 1 and both[codes.size] == hidden and every at, code in codes {
    both[at] == code and both[2 * codes.size - at] == partners.facing(code)
  }
}

// An open window lies within one of the strands, and so is open in the sequence itself.
proof fn window_folds(both: [u8], codes: [u8], partners: Partners, start: Int, end: Int) {
  require has_both_strands(both, codes, partners), is_open(both, start, end)
  claim if end <= codes.size {
    is_open(codes, start, end)
  } else {
    is_open(codes, both.size - end, both.size - start)
  }
}

pub proof fn windows_survive_layout(layout: Layout, dataset: Dataset, width: Int) {
  require is_layout_of(layout, dataset)
  claim layout.rows.count(row => has_window(row, width))
    == dataset.sequences.count(codes => has_window(codes, width))

  prove every sequence, codes in dataset.sequences {
    has_window(layout.rows[sequence], width) == has_window(codes, width)
  } by {
    if dataset.partners is some(partners) {
      window_survives_joining(layout.rows[sequence], codes, partners, width)
    }
  }
}

proof fn window_survives_joining(both: [u8], codes: [u8], partners: Partners, width: Int) {
  require has_both_strands(both, codes, partners)
  claim has_window(both, width) == has_window(codes, width)

  prove every start in 0..both.size {
    if is_open(both, start, start + width) { has_window(codes, width) }
  } by {
    window_folds(both, codes, partners, start, start + width)
  }
}
