// Finds where rival trees over the same leaves agree.

pub module

part tree

import scan
import ./core/newick
import ./core/shape { Links, Shape, root }
