// The values of a running program. It's well typed, so each is only read as the kind that it is.
import ./builtins { Builtin }
import ./ropes { Rope }
import ./scopes { Scope }
import ./syntax { Expr }

pub type Value =
  | number(Int)
  | string(Rope)
  | built(Frozen<Built>)
  | record(Frozen<Map<Text, Value>>)
  | closure(Frozen<Closure>)
  | constructor(Text)
  | builtin(Builtin)

pub data Built { constructor: Text, fields: List<Value> }
pub data Closure { parameters: List<Text>, body: Expr, scope: Scope }

pub fn string(take text: Text) -> Value { :string(ropes.flat(text)) }

pub fn truth(holds: Bool) -> Value {
  built(if holds { "True" } else { "False" }, [])
}

pub fn built(constructor: Str, fields: [Value]) -> Value {
  :built(Frozen.of(Built { constructor, fields }))
}

pub fn closure(take parameters: List<Text>, body: Expr, scope: Scope) -> Value {
  :closure(Frozen.of(Closure { parameters, body, scope }))
}

pub fn linked_list(items: [Value]) -> Value {
  var list = built("Nil", [])
  for item in reverse items { list = built("Cons", [item, list]) }
  list
}

pub fn Value.int(self) -> Int {
  :number(value) = self else panic("the checker saw that this is an Int")
  value
}

pub fn Value.rope(self) -> read Rope {
  :string(value) = self else panic("the checker saw that this is a Text")
  value
}

pub fn Value.is_true(self) -> Bool {
  :built(value) = self else panic("the checker saw that this is a Bool")
  value.constructor == "True"
}

pub fn Value.field(self, name: Str) -> Value {
  :record(fields) = self else panic("the checker saw that this is a record")
  fields.value[name]
}
