test "no command line makes the parser panic" (arguments: List<Text>) {
  _ = usual_streams(each(Program.all), arguments)
}

expect options_in(["-éféa"], with_value: "f").value_of(["-f"]) == "éa"
