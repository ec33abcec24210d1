client,email
Acme Bakery,ann@acmebakery.example
Birch Dental,office@birchdental.example
Cedar Yoga,hello@cedaryoga.example
