import ./bytecode { Class, Extern, Variable }

// Register 0 is a parameter and register 1 a local, both Points. Register 2 is an integer.
fn module_with(code: [Instruction]) -> Module {
  point = Type.object(0)
  Module {
    classes: [Class { name: "Point", fields: [Variable { name: "x", holds: :int }] }],
    globals: [Variable { name: "cursor", holds: point }],
    externs: [Extern { name: "draw", signature: Signature { parameters: [point] } }],
    functions: [
      Function {
        name: "f",
        signature: Signature { parameters: [point] },
        registers: [point, point, :int],
        frame_words: 1,
        code: copy code,
        arguments: [0, 2],
      },
    ],
  }
}

fn problem_with(instruction: Instruction) -> Problem? {
  verify(module_with([instruction, :leave(none)])) catch e { return e.problem }
  none
}

test problem_with {
  :constant(2, 7)              => none
  :constant(1, 0)              => none
  :constant(1, 7)              => :wrong_type
  :constant(3, 0)              => :unknown_register
  :move(1, 0)                  => none
  :move(2, 0)                  => :wrong_type
  :binary(2, :equal, 0, 1)     => none
  :binary(2, :equal, 0, 2)     => :wrong_type
  :binary(2, :less, 0, 1)      => :wrong_type
  :binary(1, :add, 2, 2)       => :wrong_type
  :new(1)                      => none
  :new(2)                      => :wrong_type
  :new_in_frame(1, 0, true)    => none
  :new_in_frame(1, 1, true)    => :outside_frame
  :new_in_frame(1, 0, false)   => none
  :new_in_frame(1, 1, false)   => :outside_frame
  :load(2, 0, 0)               => none
  :load(1, 0, 0)               => :wrong_type
  :store(0, 1, 2)              => :unknown_field
  :store_global(0, 1)          => none
  :store_global(0, 2)          => :wrong_type
  :load_global(1, 1)           => :unknown_global
  :call(none, :extern(0), 0)   => none
  :call(2, :extern(0), 0)      => :wrong_type
  :call(none, :function(0), 1) => :wrong_type
  :call(none, :function(0), 2) => :missing_arguments
  :call(none, :function(1), 0) => :unknown_callee
  :branch(0, 1)                => none
  :jump(2)                     => :jump_outside
  :leave(2)                    => :wrong_type
}

test "code can't run off its end" {
  expect verify(module_with([])) fails Invalid { problem: :runs_off_end, .. }
  expect verify(module_with([:branch(0, 0)])) fails Invalid { problem: :runs_off_end, .. }
}

test "declarations are checked too" {
  var module = module_with([:leave(none)])
  module.functions[0].registers = [:int]
  expect verify(module) fails Invalid { name: "f", problem: :wrong_parameters, .. }
  module.globals[0].holds = :object(1)
  expect verify(module) fails Invalid { name: "cursor", problem: :unknown_class, .. }
}

test "a refusal says where and why" {
  verify(module_with([:new(1), :jump(9)])) catch e {
    expect "{e}" == "f, instruction 1: the jump leaves the function"
    return
  }

  panic("the module was accepted")
}
