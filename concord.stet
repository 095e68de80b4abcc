// Finds where rival trees over the same leaves agree.

pub module

part tree

import ./core/shape { Links, Shape, root }
