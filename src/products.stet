// The routes for products' weight ranges and exemptions, which all stores share.
import error
import format
import json { Json }
import server/http { Request, Response }
import server/verbs { Verbs }
import ./access { Analyst, Engineer }
import ./paging
import ./state { database }
import ./tolerances { Name, Product }

pub fn add_routes(edit router: http.Router<Text>) {
  router.read("GET /products", list)
  router.read("GET /products/:code", show)

  // allow(mass-assignment): an engineer sets every field of a product
  router.write("PUT /products/:code", put)
  router.write("DELETE /products/:code", delete)
}

data Listed { code: Text, product: format.Flat<Product> }
data Products is Json { products: List<Listed>, next: Text? }

fn list(_: Analyst, request: Request, wanted: paging.Wanted) -> Products {
  database.read(request, state => {
    page = state.products.all().page(wanted.from, wanted.limit, (code, product) => {
      Listed { code, product: format.Flat(product) }
    })

    Products { products: page.items, next: page.next }
  })
}

fn show(_: Analyst, code: Name) -> Product { error.found(database.state().products.get(code)) }

fn put(engineer: Engineer, request: Request, code: Name, product: Product) -> Response {
  database.write(request, engineer.caller, (state, tx) => {
    access.confirm_engineer(tx)
    state.products.put(code, product)
    http.json_of(200, product)
  })
}

fn delete(engineer: Engineer, request: Request, code: Name) -> Response {
  database.write(request, engineer.caller, (state, tx) => {
    access.confirm_engineer(tx)
    if not state.products.has(code) { fail error.not_found() }
    state.products.remove(code)
    http.empty(204)
  })
}
