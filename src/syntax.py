"""Reads a file with the ast module, and rewrites it as the smaller tree in syntax.stet.

The variables that a rewrite adds have names in angle brackets, which no Python code can spell.
"""
import ast
import contextlib
import importlib.util
import io
import sys
import tokenize
import warnings

from stet import (
    Argument, Arm, Attempt, Call, Comment, Entry, Exit, Expr, Form, Header, Hint, Import, InPlace,
    InvalidPython, Loop, Module, Operator, Parameter, ParameterKind, Passing, Scope, ScopeKind,
    Statement,
)

OPERATORS = {
    ast.Add: Operator.add,
    ast.Mult: Operator.multiply,
    ast.BitOr: Operator.union,
    ast.Sub: Operator.difference,
    ast.BitAnd: Operator.difference,
    ast.BitXor: Operator.difference,
}

# As in __iadd__.
METHODS = {
    ast.Add: "add", ast.Sub: "sub", ast.Mult: "mul", ast.Div: "truediv", ast.FloorDiv: "floordiv",
    ast.Mod: "mod", ast.Pow: "pow", ast.MatMult: "matmul", ast.BitAnd: "and", ast.BitOr: "or",
    ast.BitXor: "xor", ast.LShift: "lshift", ast.RShift: "rshift",
}

# Stet takes a result of up to 256 levels, and one level of syntax needs up to four.
MAX_DEPTH = 60

# Python's warnings about the user's code, such as an odd escape, aren't ours to print.
warnings.simplefilter("ignore")


def parse(source, first_scope, first_id):
    try:
        # ast accepts some mistakes that the compiler doesn't, such as `*a = b`. This runs nothing.
        compile(source, "<input>", "exec", ast.PyCF_ALLOW_TOP_LEVEL_AWAIT, dont_inherit=True)
        tree = ast.parse(source)
        rewriter = Rewriter(first_scope, first_id)
        rewriter.scope(tree, ScopeKind.top_level, "<module>", tree.body)
        text = valid_text(importlib.util.decode_source(source))
    except SyntaxError as error:
        raise InvalidPython(max(error.lineno or 1, 1), valid_text(error.msg))
    except ValueError as error:
        raise InvalidPython(1, valid_text(str(error)))
    except (RecursionError, MemoryError):
        raise InvalidPython(1, "the code is nested too deeply")
    return Module(rewriter.scopes, text.split("\n"), comments_for_us(text), rewriter.lazy_sites,
                  rewriter.next_id)


def comments_for_us(text):
    if "who-changed:" not in text:
        return []
    # In brackets, tokenize ignores indentation, which it judges more strictly than the compiler.
    tokens = tokenize.generate_tokens(io.StringIO(f"({text}\n)").readline)
    return [Comment(token.start[0], token.string) for token in tokens
            if token.type == tokenize.COMMENT and "who-changed:" in token.string]


def valid_text(text):
    """Escapes lone surrogates, which a Python string can hold and UTF-8 can't."""
    return text.encode("utf-8", "backslashreplace").decode()


class Rewriter:
    def __init__(self, first_scope, first_id):
        self.first_scope = first_scope
        self.next_id = first_id
        self.scopes = []
        self.lazy_sites = []
        self.current = None  # The position in `scopes` of the one that's being rewritten.
        self.renamed = {}  # The hidden names of the enclosing comprehensions' variables.
        self.depth = 0

    @contextlib.contextmanager
    def nested(self, levels=1):
        self.depth += levels
        if self.depth > MAX_DEPTH:
            raise RecursionError
        yield
        self.depth -= levels

    def new_id(self):
        self.next_id += 1
        return self.next_id - 1

    def new(self, node, form):
        return Expr(self.new_id(), node.lineno, form)

    def nothing(self, node):
        return self.new(node, Form.scalar([]))

    def variable(self, node, name):
        return self.new(node, Form.variable(name))

    def hidden_name(self):
        """names.stet tells the kinds of hidden variable apart."""
        return f"<{self.new_id()}>"

    def bind(self, node, name, value):
        return Statement.assign([self.variable(node, name)], value)

    def method_call(self, node, name, method, values=()):
        callee = self.new(node, Form.attribute(self.variable(node, name), method))
        arguments = [Argument(Passing.positional, value, "", []) for value in values]
        return self.new(node, Form.call(Call(callee, "", arguments)))

    # Scopes

    def scope(self, node, kind, name, body, parameters=()):
        """Adds a scope, and returns its id."""
        bases = self.expressions(getattr(node, "bases", []))
        decorators = self.expressions(getattr(node, "decorator_list", []))
        enclosing, renamed = self.current, self.renamed
        parent = None if enclosing is None else self.first_scope + enclosing
        scope = Scope(kind, name, getattr(node, "lineno", 1), self.new_id(), parent,
                      list(parameters), bases, decorators, global_names=[], nonlocal_names=[], body=[])

        position = self.current = len(self.scopes)
        self.scopes.append(scope)
        shadowing = {parameter.name for parameter in parameters}
        self.renamed = {old: new for old, new in renamed.items() if old not in shadowing}
        scope.body.extend(self.statements(body))
        self.current, self.renamed = enclosing, renamed
        return self.first_scope + position

    def function(self, node, name, body):
        """Returns the statements that work out a function's defaults, and then the function."""
        spec = node.args
        listed = [(arg, ParameterKind.positional_only) for arg in spec.posonlyargs]
        listed += [(arg, ParameterKind.ordinary) for arg in spec.args]
        listed += [(spec.vararg, ParameterKind.star)]
        listed += [(arg, ParameterKind.keyword_only) for arg in spec.kwonlyargs]
        listed += [(spec.kwarg, ParameterKind.double_star)]
        defaults = dict(zip(reversed(spec.posonlyargs + spec.args), reversed(spec.defaults)))
        defaults.update(zip(spec.kwonlyargs, spec.kw_defaults))

        setup, parameters = [], []
        for arg, kind in listed:
            if arg is None:
                continue
            default, fallback = defaults.get(arg), None
            if default and not isinstance(default, ast.Constant):
                fallback = f"<kept {self.new_id()}>"
                setup.append(self.bind(default, fallback, self.expression(default)))
            parameters.append(
                Parameter(arg.arg, kind, self.hints(arg.annotation), fallback, bool(default)))

        scope = self.scope(node, ScopeKind.function, name, body, parameters)
        return setup, self.new(node, Form.definition(scope))

    def hints(self, node):
        match node:
            case ast.Constant(str(text)):
                try:
                    return self.hints(ast.parse(text, mode="eval").body)
                except (SyntaxError, ValueError):
                    return []  # An annotation may be any text.
            case None | ast.Constant():
                return []
            case ast.BinOp(left, ast.BitOr(), right):
                return self.hints(left) + self.hints(right)
            case ast.Subscript(name, inside):
                parts = inside.elts if isinstance(inside, ast.Tuple) else [inside]
                with self.nested():
                    arguments = [self.hints(part) for part in parts]
                if last_name(name) == "Annotated" and arguments:
                    return arguments[0]
                if last_name(name) in ("Optional", "Union", "Final"):
                    return [hint for argument in arguments for hint in argument]
                return [Hint(self.expression(name), arguments)]
        return [Hint(self.expression(node), [])]

    # Statements

    def statements(self, nodes):
        with self.nested():
            return [statement for node in nodes for statement in self.statement(node)]

    def statement(self, node):
        match node:
            case ast.Expr(value):
                yield Statement.evaluate(self.expression(value))
            case ast.Assign(targets, value):
                yield Statement.assign(self.expressions(targets), self.expression(value))
            case ast.AnnAssign(target, annotation, value):
                # A ClassVar's annotation would make it look like a field of a dataclass.
                if "ClassVar" not in spelling(annotation):
                    yield Statement.annotate(self.expression(target), self.hints(annotation))
                if value:
                    yield Statement.assign([self.expression(target)], self.expression(value))
            case ast.AugAssign(target, op, value):
                operator = InPlace(METHODS[type(op)], OPERATORS.get(type(op)))
                yield Statement.update(self.expression(target), operator, self.expression(value))
            case ast.Delete(targets):
                yield from map(Statement.delete, self.expressions(targets))
            case ast.FunctionDef() | ast.AsyncFunctionDef():
                setup, function = self.function(node, node.name, node.body)
                yield from setup
                yield self.bind(node, node.name, function)
            case ast.ClassDef():
                scope = self.scope(node, ScopeKind.class_body, node.name, node.body)
                yield from self.class_options(node)
                yield self.bind(node, node.name, self.new(node, Form.definition(scope)))
            case ast.If():
                yield Statement.branch(list(self.arms(node)))
            case ast.For() | ast.AsyncFor() | ast.While():
                body, otherwise = self.statements(node.body), self.statements(node.orelse)
                yield Statement.repeat(Loop(self.header(node), body, otherwise))
            case ast.Try() | ast.TryStar():
                yield Statement.attempt(Attempt(
                    self.statements(node.body), [self.handler(each) for each in node.handlers],
                    self.statements(node.orelse), self.statements(node.finalbody)))
            case ast.With() | ast.AsyncWith():
                with self.nested(len(node.items)):
                    yield from self.managed(node, node.items)
            case ast.Match():
                yield from self.cases(node)
            case ast.Return(value):
                yield Statement.leave(Exit.returns, self.optional(node, value))
            case ast.Raise(error, cause):
                if cause:
                    yield Statement.evaluate(self.expression(cause))
                yield Statement.leave(Exit.raises, self.optional(node, error))
            case ast.Break():
                yield Statement.leave(Exit.breaks, self.nothing(node))
            case ast.Continue():
                yield Statement.leave(Exit.continues, self.nothing(node))
            case ast.Import() | ast.ImportFrom():
                yield from (self.imported(node, alias) for alias in node.names)
            case ast.Global(names):
                self.scopes[self.current].global_names.extend(names)
            case ast.Nonlocal(names):
                self.scopes[self.current].nonlocal_names.extend(names)
            case ast.Assert():
                yield Statement.evaluate(self.new(node, Form.scalar(self.operands(node))))
            case _ if type(node).__name__ not in ("Pass", "TypeAlias"):
                raise unsupported(node)

    def class_options(self, node):
        """A class's keywords go to an __init_subclass__ or a metaclass, which count as unknown."""
        options = [self.argument(each) for each in node.keywords if each.arg != "metaclass"]
        if options:
            callee = self.variable(node, "__init_subclass__")
            call = Call(callee, f"{node.name}.__init_subclass__", options)
            yield Statement.evaluate(self.new(node, Form.call(call)))

    def arms(self, node):
        rest = [node]
        while len(rest) == 1 and isinstance(rest[0], ast.If):
            yield Arm(self.expression(rest[0].test), self.statements(rest[0].body))
            rest = rest[0].orelse
        if rest:
            yield Arm(None, self.statements(rest))

    def header(self, node):
        if not isinstance(node, ast.While):
            return Header.each_item(self.expression(node.target), self.expression(node.iter))
        if isinstance(node.test, ast.Constant) and node.test.value:
            return Header.endless
        return Header.condition(self.expression(node.test))

    def handler(self, node):
        setup = [Statement.evaluate(self.optional(node, node.type))]
        if node.name:
            setup.append(self.bind(node, node.name, self.variable(node, "<raised>")))
        return setup + self.statements(node.body)

    def managed(self, node, items):
        """Rewrites a `with` as its calls of __enter__ and __exit__."""
        if not items:
            return self.statements(node.body)
        manager, target = items[0].context_expr, items[0].optional_vars
        name = self.hidden_name()
        prefix = "__a" if isinstance(node, ast.AsyncWith) else "__"
        entered = self.method_call(manager, name, prefix + "enter__")
        exited = self.method_call(manager, name, prefix + "exit__")
        swallows = isinstance(manager, ast.Call) and last_name(manager.func) in (
            "suppress", "raises", "assertRaises")
        return [
            self.bind(manager, name, self.expression(manager)),
            Statement.assign(self.expressions([target] if target else []), entered),
            Statement.attempt(Attempt(self.managed(node, items[1:]), [[]] if swallows else [], [],
                                      [Statement.evaluate(exited)])),
        ]

    def cases(self, node):
        """Rewrites a `match` as a branch, whose arms begin by assigning what they capture."""
        name = self.hidden_name()
        yield self.bind(node, name, self.expression(node.subject))
        arms = []
        for case in node.cases:
            # A guard that fails has still been run, so it's part of the arm's test.
            tried = []
            if case.guard:
                with self.nested(2):
                    guard = self.case_setup(case, name)
                    guard.append(Statement.evaluate(self.expression(case.guard)))
                tried = [Statement.branch([Arm(self.nothing(node), guard)])]
            subject = self.new(node, Form.scalar([self.variable(node, name)]))
            condition = self.new(node, Form.block(tried, subject))
            arms.append(Arm(condition, self.case_setup(case, name) + self.statements(case.body)))
        yield Statement.branch(arms)

    def case_setup(self, case, subject):
        with self.nested(alternative_depth(case.pattern)):
            return list(self.captures(case.pattern, self.variable(case.pattern, subject)))

    def captures(self, node, value):
        name = self.hidden_name()
        yield self.bind(node, name, value)

        def part(make, *arguments):
            return self.new(node, make(self.variable(node, name), *arguments))

        match node:
            case ast.MatchAs(inner, capture):
                if inner:
                    yield from self.captures(inner, self.variable(node, name))
                if capture:
                    yield self.bind(node, capture, self.variable(node, name))
            case ast.MatchOr(patterns):
                yield Statement.branch([
                    Arm(self.nothing(node), list(self.captures(inner, self.variable(node, name))))
                    for inner in patterns])
            case ast.MatchSequence(patterns):
                for inner in patterns:
                    if not isinstance(inner, ast.MatchStar):
                        yield from self.captures(inner, part(Form.subscript, self.nothing(node)))
                    elif inner.name:
                        yield self.bind(node, inner.name, part(Form.slice, []))
            case ast.MatchMapping(keys, patterns, rest):
                for key, inner in zip(keys, patterns):
                    yield from self.captures(inner, part(Form.subscript, self.expression(key)))
                if rest:
                    yield self.bind(node, rest, part(lambda whole: Form.dict([Entry(None, whole)])))
            case ast.MatchClass(_, positional, fields, patterns):
                for inner in positional:
                    # A built-in class such as list passes on the subject, and others a field.
                    either = Form.shortcut([self.variable(node, name), part(Form.any_attribute)])
                    yield from self.captures(inner, self.new(node, either))
                for field, inner in zip(fields, patterns):
                    yield from self.captures(inner, part(Form.attribute, field))

    def imported(self, node, alias):
        if isinstance(node, ast.Import):
            path = alias.name.split(".")
            name, source = alias.asname or path[0], import_of(0, path if alias.asname else path[:1])
        else:
            path = node.module.split(".") if node.module else []
            if alias.name == "*":
                return Statement.import_all(import_of(node.level, path))
            name, source = alias.asname or alias.name, import_of(node.level, path, alias.name)
        return self.bind(node, name, self.new(node, Form.imported(source)))

    # Expressions

    def expression(self, node):
        with self.nested():
            made = self.new(node, self.form(node))
        match node:
            case ast.Call(ast.Attribute(_, "keys" | "values" | "items"), [], []):
                self.lazy_sites.append(made.id)
        return made

    def expressions(self, nodes):
        return [self.expression(node) for node in nodes]

    def optional(self, parent, node):
        return self.expression(node) if node else self.nothing(parent)

    def operands(self, node):
        return self.expressions(c for c in ast.iter_child_nodes(node) if isinstance(c, ast.expr))

    def form(self, node):
        match node:
            case ast.Constant(str(text)):
                return Form.text(valid_text(text))
            case ast.Constant(int(number)) if number < 2**32:
                return Form.position(int(number))
            case ast.Name(name):
                return Form.variable(self.renamed.get(name, name))
            case ast.Attribute(owner, name):
                return Form.attribute(self.expression(owner), name)
            case ast.Subscript(owner, ast.Slice() as bounds):
                return Form.slice(self.expression(owner), self.operands(bounds))
            case ast.Subscript(owner, index):
                return Form.subscript(self.expression(owner), self.expression(index))
            case ast.List(items) | ast.Set(items):
                return Form.list(self.expressions(items))
            case ast.Tuple(items):
                return Form.tuple(self.expressions(items))
            case ast.Starred(value):
                return Form.starred(self.expression(value))
            case ast.Dict(keys, values):
                return Form.dict([Entry(key and self.expression(key), self.expression(value))
                                  for key, value in zip(keys, values)])
            case ast.BinOp(ast.BinOp()):
                with self.nested():
                    return self.chain(node)
            case ast.BinOp(left):
                return self.operation(node, self.expression(left))
            case ast.IfExp():
                return Form.choice(*self.operands(node))
            case ast.BoolOp(_, values):
                return Form.shortcut(self.expressions(values))
            case ast.Call(callee, positional, keywords):
                arguments = [self.argument(each) for each in positional + keywords]
                return Form.call(Call(self.expression(callee), spelling(callee), arguments))
            case ast.Lambda(_, value):
                body = [ast.copy_location(ast.Return(value), value)]
                return Form.block(*self.function(node, "<lambda>", body))
            case ast.NamedExpr(target, value):
                assignment = Statement.assign([self.expression(target)], self.expression(value))
                return Form.block([assignment], self.expression(target))
            case ast.ListComp() | ast.SetComp() | ast.DictComp() | ast.GeneratorExp():
                with self.nested(3 + sum(1 + len(clause.ifs) for clause in node.generators)):
                    return self.comprehension(node)
            case ast.Await(value):
                return self.form(value)
            case ast.Yield(value):
                return self.yielded(self.optional(node, value))
            case ast.YieldFrom(value):
                return self.yielded(self.new(node, Form.starred(self.expression(value))))
            case (ast.Constant() | ast.UnaryOp() | ast.Compare() | ast.Slice()
                  | ast.JoinedStr() | ast.FormattedValue()):
                return Form.scalar(self.operands(node))
        raise unsupported(node)

    def operation(self, node, left):
        right, operator = self.expression(node.right), OPERATORS.get(type(node.op))
        return Form.operation(operator, left, right) if operator else Form.scalar([left, right])

    def chain(self, node):
        """Rewrites `a + b + c` as one step after another, so that a long sum isn't a deep tree."""
        first, steps, name = node, [], self.hidden_name()
        while isinstance(first, ast.BinOp):
            steps.append(first)
            first = first.left
        values = [self.expression(first)]
        values += [self.new(step, self.operation(step, self.variable(step, name)))
                   for step in reversed(steps)]
        return Form.block([self.bind(node, name, each) for each in values], self.variable(node, name))

    def yielded(self, value):
        scope = self.scopes[self.current]
        if scope.kind == ScopeKind.function:
            self.scopes[self.current] = scope._replace(kind=ScopeKind.generator)
            self.lazy_sites.append(scope.site)
        return Form.yielded(value)

    def argument(self, node):
        match node:
            case ast.keyword(None, value):
                passing = Passing.double_star
            case ast.keyword(name, value):
                passing = Passing.keyword(name)
            case ast.Starred(value):
                passing = Passing.star
            case value:
                passing = Passing.positional
        if getattr(node, "arg", None) == "default_factory" and self.is_in_class():
            value = as_lambda(value)
        match getattr(node, "arg", None), value:
            case ("args", ast.Tuple(items) | ast.List(items)) | ("kwargs", ast.Dict(_, items)):
                sources = [spelling(item) for item in items]
            case _:
                sources = []
        return Argument(passing, self.expression(value), spelling(value), sources)

    def is_in_class(self):
        return self.scopes[self.current].kind == ScopeKind.class_body

    def comprehension(self, node):
        """Rewrites a comprehension as loops that fill a new list or dict."""
        enclosing, result, loops = self.renamed, self.hidden_name(), []
        for clause in node.generators:
            items = self.expression(clause.iter)
            self.renamed = self.renamed | {
                each.id: self.hidden_name() for each in ast.walk(clause.target)
                if isinstance(each, ast.Name) and isinstance(each.ctx, ast.Store)}
            header = Header.each_item(self.expression(clause.target), items)
            loops.append((header, self.expressions(clause.ifs)))

        if isinstance(node, ast.DictComp):
            empty = Form.dict([])
            entry = Form.subscript(self.variable(node, result), self.expression(node.key))
            fill = Statement.assign([self.new(node, entry)], self.expression(node.value))
        else:
            empty = Form.list([])
            item = self.expression(node.elt)
            fill = Statement.evaluate(self.method_call(node, result, "append", [item]))
        self.renamed = enclosing

        for header, conditions in reversed(loops):
            for condition in reversed(conditions):
                fill = Statement.branch([Arm(condition, [fill])])
            fill = Statement.repeat(Loop(header, [fill], []))
        made = self.new(node, empty)
        if isinstance(node, ast.GeneratorExp):
            self.lazy_sites.append(made.id)
        start = self.bind(node, result, made)
        return Form.block([start, fill], self.variable(node, result))


def alternative_depth(pattern):
    """How deeply a pattern's `|` are nested, since each becomes a branch."""
    below = max(map(alternative_depth, ast.iter_child_nodes(pattern)), default=0)
    return below + isinstance(pattern, ast.MatchOr)


def import_of(level, path, member=None):
    return Import(level, path, member, level == 0 and path[0] in sys.stdlib_module_names)


def as_lambda(factory):
    """Wraps a field's factory, so that it has a summary like any function's."""
    if isinstance(factory, ast.Lambda):
        return factory
    wrapper = ast.parse("lambda: _()", mode="eval").body
    wrapper.body.func = factory
    ast.copy_location(wrapper.body, factory)
    return ast.copy_location(wrapper, factory)


def spelling(node):
    return valid_text(ast.unparse(node))


def last_name(node):
    return getattr(node, "attr", None) or getattr(node, "id", None)


def unsupported(node):
    """Syntax from a later Python is refused, since to skip it could hide a change."""
    return InvalidPython(node.lineno, f"{type(node).__name__} syntax isn't supported")
