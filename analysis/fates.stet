// What the analysis finds for each of a function's `new`s.

import ../bytecode { ClassId, Function, Module, Position }
import ./flows
import ./lifetimes { Lifetime }
import ./routes { Route }

pub type Fate = confined(Lifetime) | escapes(Route)
pub data Finding { position: Position, class: ClassId, fate: Fate, is_holder: Bool = false }

// Whether there's a finding for each `new` in the function, in order, and for nothing else.
pub spec fn covers(findings: [Finding], function: Function) -> Bool {
  (every finding in findings { flows.makes(function, finding.position, finding.class) })
    and (every j in 0..findings.size {
      every i in 0..j { findings[i].position < findings[j].position }
    })
    and every position, instruction in function.code {
      instruction is not :new(_) | :new_in_frame(_, _, _)
        or findings.any(finding => finding.position == position)
    }
}

// Whether the confined objects would fit in a frame, even if none of them shared its words.
pub spec fn fit_in_frame(module: Module, findings: [Finding]) -> Bool {
  every index, finding in findings {
    finding.fate is :escapes(_)
      or findings[..index + 1].sum(each => words_of(module, each.class)) <= u32.max_value()
  }
}

pub spec fn words_of(module: Module, class: ClassId) -> Int {
  max(1, module.classes.get(class)?.fields.size else 0)
}
