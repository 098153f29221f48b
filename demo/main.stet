// A program that uses the package. It assembles a forum's threads from rows, and exports a parts
// list for a spreadsheet.
import tree_rows

data Post { id: Int, reply_to: Int?, text: Text }
data Comment { text: Text, replies: List<Comment> }

fn comment(post: Post, take replies: List<Comment>) -> Comment {
  Comment { text: post.text, replies }
}

fn show_forum() {
  posts = [
    Post { id: 3, reply_to: 1, text: "Try a narrower tire." },
    Post { id: 1, reply_to: none, text: "My mudguard rubs." },
    Post { id: 4, reply_to: 3, text: "That worked!" },
    Post { id: 5, reply_to: 2, text: "Who deleted the question?" },
    Post { id: 6, reply_to: 5, text: "A moderator." },
    Post { id: 7, reply_to: 1, text: "Or bend the stays." },
  ]

  // A forum would rather show what it can than fail, as from_parent_rows would here.
  found = tree_rows.salvage_parent_rows(posts, post => post.id, post => post.reply_to)
  threads = found.sound.to_trees(comment)
  for entry in tree_rows.from_trees(threads, each => each.replies).entries {
    Console.print("{"  ".repeat(entry.depth)}{entry.item.text}")
  }

  for fault in found.faults { Console.print("Fault: {fault}") }
  for row in found.left_out { Console.print("Not shown: post {posts[row].id}") }

  // A repair keeps those posts too, under a stand-in for the one that's missing.
  Console.print("")
  repair = tree_rows.repair_parent_rows(posts, post => post.id, post => post.reply_to)
  for entry in repair.outline().entries {
    text = match entry.item {
      :row(post) => post.text
      :stand_in(id, _) => "[post {id} was deleted]"
    }

    Console.print("{"  ".repeat(entry.depth)}{text}")
  }
}

data Part { name: Text, count: Int = 1, parts: List<Part> = [] }

fn export_parts() {
  wheel = Part { name: "wheel", count: 2, parts: [Part { name: "spoke", count: 32 }] }
  products = [Part { name: "bicycle", parts: [Part { name: "frame" }, wheel] }]

  outline = tree_rows.from_trees(products, part => part.parts)
  lines = outline.to_text_path_rows("/", part => part.name, (part, path) => "{path},{part.count}")
  Console.print("path,count")
  for line in lines { Console.print(line) }
}

fn main() {
  show_forum()
  Console.print("")
  export_parts()
}
