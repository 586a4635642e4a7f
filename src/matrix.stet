// A matrix as its workers save it. The server never looks inside an element.
import ./layout { Layout }

const max_element_size = 32  // A complex number in quadruple precision.

pub type ElementSize = Int where 1 <= it <= max_element_size

// A symmetric matrix is saved as its lower or its upper triangle, with the diagonal.
pub type Symmetry = general | lower | upper

pub data Matrix { layout: Layout, element_size: ElementSize, symmetry: Symmetry }
  where symmetry is :general or layout.rows.size == layout.columns.size
