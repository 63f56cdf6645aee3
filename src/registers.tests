import ./parser { parse }

fn classes(fields: Str) -> Text {
  release = parse("struct s \{ {fields} };")
  var classifier = Classifier.new(release)
  classifier.spell(
    release.records.first_where(record => record.name == "s") else panic("s is defined")
  )
}

test classes {
  "char c; long none[0] __attribute__((packed));" => "MEMORY"
  "char c; union \{ long : 15; };"         => "MEMORY"
  ""                                       => "NO_CLASS"
  "float x, y;"                            => "SSE"
  "float x; int n; double d;"              => "INTEGER SSE"
  "struct \{ float v[3]; } inner; char c;" => "SSE INTEGER"
  "float x; int : 8;"                      => "INTEGER"
  "void *p; enum \{ A } e : 1;"            => "INTEGER INTEGER"
  "long a, b, c;"                          => "MEMORY"
  "char c; int unaligned __attribute__((packed));" => "MEMORY"
  "long double x;"                         => "X87 X87UP"
  "union \{ long double x; double d; };"   => "MEMORY"
  "__float128 x;"                          => "SSE SSEUP"
  "union \{ __float128 x; long n; };"      => "INTEGER SSE"
}
