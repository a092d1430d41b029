// The C renderer in cg/, which runs in a process of its own. renderer.c answers the port.

pub foreign type Renderer

pub data BadTemplates { line: Size, message: Text }

pub port Graphics {
  // This takes the template file's contents and not its path. The call is repeated after a crash,
  // and has to load the same templates even if the file has changed since.
  Renderer.open(template_file: Str) -> Renderer fails BadTemplates
  Renderer.template_names(self) readonly -> List<Text>
}
