fn marked(arguments: List<Text>) -> Template {
  Template { program: "tool", arguments, marker: "@" }
}

expect marked(["-v", "@"]).arguments_for("/a b") == ["-v", "/a b"]
expect marked(["NETCDF:@:z", "@,@"]).arguments_for("/f") == ["NETCDF:/f:z", "/f,/f"]
expect marked(["@"]).arguments_for("/home/@/f") == ["/home/@/f"]

expect marked(["--input=@"]).has_marker()
expect not marked(["-v"]).has_marker()
expect not marked([]).has_marker()
