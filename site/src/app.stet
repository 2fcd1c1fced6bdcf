import ./board { Board }
import ./cases

var current = cases.generate(:puppy, 1)

view Page() {
  <main><h1>"Where the Dog Went"</h1><Board case={@current}/></main>
}
