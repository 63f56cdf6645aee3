// Public functions and callbacks.
part of compare

fn Comparison.find_removed_functions(edit self) {
  claim @has_more_than(old self)
  claim @findings.has_breaks() or every name, _ in @older.functions { @newer.functions.has(name) }
  claim if (old self).is_quiet() { @is_quiet() }

  for name, function in @older.functions {
    if @newer.functions.has(name) { continue }
    cause = @findings.add_cause("function {name} was removed", :old_line(function.line))
    older = spell(@older, function.type_id)
    @findings.add_break(cause, Break {
      site: :removed_function(name),
      aspect: "signature",
      older,
      newer: absent,
    })
  }
}

fn Comparison.compare_signatures(
  edit self,
  site: PairId,
  pair: Pair,
  older: Signature,
  newer: Signature,
) {
  proved require @is_at(site, pair)
    and pair.subject is :signature(id, _)
    and @older.find_form(id) is some(:function(had))
    and identical(had, older)
  claim @findings.has_breaks() or is_intact(@releases(), @pairs, pair.subject)
  claim @has_more_than(old self)
  claim if (old self).is_quiet() and pair.is_unchanged() and identical(older, newer) { @is_quiet() }

  if not keeps_positions(pair) or older.is_variadic != newer.is_variadic {
    cause = @findings.add_cause("{@title(pair)}: its parameters changed", :new_line(newer.line))
    had = spelling.spell_parameters(@older, older, with_names: true)
    @add_break(
      cause,
      site,
      "parameters",
      had,
      spelling.spell_parameters(@newer, newer, with_names: true),
    )
  }

  proof walk.follows_plain_type(@older, @pairs, older.result)
  for at, relation in pair.relations {
    invariant @findings.has_breaks() or every i in 0..at {
      pair.relations[i].mismatch is none
        or (i == pair.steps.size and walk.is_followed(@older, @pairs, older.result))
    }

    if relation.mismatch is some(mismatch) {
      if at == pair.steps.size and @is_ignored_result(pair, older, newer) { continue }
      _ = @report_mismatch(site, @describe_slot(pair, at, older, newer), mismatch)
    } else if relation.held is some(held)
        and @changed_registers(held, is_parameter: at < pair.steps.size) is some((had, has, line)) {
      slot = @describe_slot(pair, at, older, newer)
      cause = @blames[held].contents else @blame_padding(@pairs[Int(held)], line)
      @blames[held].contents = cause
      @add_break(cause, site, "register classes of {slot.label}", had, has)
    }
  }
}

// Returns a record's old and new classes and its new line, if the classes differ. A new size is
// reported without them.
fn Comparison.changed_registers(edit self, id: PairId, is_parameter: Bool) -> (Text, Text, Int)? {
  claim if (old self).is_quiet() { @is_quiet() and result is none }

  :record(a, b) = @pairs[Int(id)].subject else return none
  (some(older), some(newer)) = (@older.records[a].body, @newer.records[b].body) else return none
  if older.shape.size != newer.shape.size { return none }
  had = @old_classifier.spell(@older.records[a], is_parameter)
  has = @new_classifier.spell(@newer.records[b], is_parameter)
  if had == has { none } else { (had, has, @newer.records[b].line) }
}

fn keeps_positions(pair: Pair) -> Bool {
  pair.steps.all(step => step is :kept(kept) and kept.older == kept.newer)
}

// Old callers never look at the register in which a public function now returns a value. That
// doesn't go for a callback, whose result the library would now read.
fn Comparison.is_ignored_result(self, pair: Pair, older: Signature, newer: Signature) -> Bool {
  is_in_register = match @newer.scalar(newer.result) {
    some(scalar) => scalar.encoding is not :x87  // A caller has to pop an x87 register.
    none => @newer.form(newer.result) is :pointer(_)
  }

  pair.origin is :function(_) and @older.form(older.result) is :void and is_in_register
}

// Describes the parameter or the result that one of a pair's relations is about.
fn Comparison.describe_slot(
  self,
  pair: Pair,
  at: Size,
  older: Signature,
  newer: Signature,
) -> Retyped {
  result = Retyped {
    owner: @title(pair),
    label: "result",
    line: newer.line,
    older: older.result,
    newer: newer.result,
  }

  some(:kept(kept)) = pair.steps.get(at) else return result
  parameter = older.parameters[kept.older]
  label = chains.parameter_label(parameter, kept.older)
  Retyped {
    ..result,
    label,
    older: parameter.type_id,
    newer: newer.parameters[kept.newer].type_id,
    is_parameter: true,
  }
}
