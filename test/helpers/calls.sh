# The programs that use the package's calls. What a release has to prove depends on the code that
# it reaches, so each call is tried by itself, and they're all tried together.
. test/helpers/portal.sh

calls='catalog.add_source("a")
catalog.set_terms("a", scout.Terms {})
catalog.set_available("a", true)
catalog.set_size("a", 1)
catalog.add_sample("a", [scout.Document { id: "1", text: "flood" }])
catalog.report("a", scout.Query("flood"), :total(1))
Console.print("{catalog.source_names()}")
Console.print("{catalog.size_of("a")}")
Console.print("{catalog.plan(scout.Query("flood"), 60).cost}")
Console.print("{catalog.plan_with_home(scout.Query("flood"), 60, "a").cost}")
Console.print("{catalog.plan_sampling(60).cost}")
Console.print("{catalog.misleading().size}")
Console.print("{bytes.encode(catalog).is_empty()}")
Console.print("{bytes.try_decode<scout.Catalog>([]) is none}")
catalog.forget_samples("a")
catalog.remove_source("a")'

# A call that's added to the package has to be added above.
for name in $(sed -n 's/^pub fn Catalog\.\([a-z_]*\)(.*/\1/p' "$package/scout.stet"); do
  case "$name:$calls" in
    new:* | *"catalog.$name("*) ;;
    *) echo "this script doesn't call $name"; exit 1 ;;
  esac
done

# `check --fix` removes the import and the `var` where they aren't needed.
write_main() {
  cat >src/main.stet <<END
import bytes
import portal/scout

fn main() {
  var catalog = scout.Catalog()
$(printf '%s\n' "$1" | sed 's/^/  /')
}
END
  stet check --fix
}

# Releases a program for each line of its input.
release_each() {
  while read -r call; do
    echo "$call"
    write_main "$call"
    stet release </dev/null
  done
}
