// The first context of each of a record's fields, worked out when the program is built.

import ../fields { Field }

pub const source_count: Int = Field.source_count.context()
pub const source_end: Int = Field.source_end.context()
pub const source_distance: Int = Field.source_distance.context()
pub const source_slot: Int = Field.source_slot.context()
pub const run_contour: Int = Field.run_contour.context()
pub const run_direction: Int = Field.run_direction.context()
pub const run_point: Int = Field.run_point.context()
pub const run_size: Int = Field.run_size.context()
pub const contour_count: Int = Field.contour_count.context()
pub const start_kind: Int = Field.start_kind.context()
pub const start_x: Int = Field.start_x.context()
pub const start_y: Int = Field.start_y.context()
pub const point_count: Int = Field.point_count.context()
pub const step_shape: Int = Field.step_shape.context()
pub const along_size: Int = Field.along_size.context()
pub const across_size: Int = Field.across_size.context()
pub const join_error: Int = Field.join_error.context()
