part of walk

fn Walk.call(edit self, call: Call, at: Expr) -> Value {
  callee = @evaluate(if call.callee.form is :attribute(owner, _) { owner } else { call.callee })
  given = union_of(call.arguments, argument => @evaluate(argument.value))
  @expose(callee.union(given), @location(at))
  @make(at, :foreign)
}
