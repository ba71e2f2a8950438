// The people in the queue, and their portraits.

pub type Mood = waiting | pleased | startled

pub type Top = bun | cap | hat | curls

pub table Customer | title: Str     | top: Top | skin: Literal | hair: Literal | coat: Literal {
  abara            | "Mrs. Abara"   | :bun     | "#9a6240"     | "#dedad6"     | "#8e4f9e"
  pip              | "Pip"          | :cap     | "#f6c9a4"     | "#c9622b"     | "#d9483b"
  quill            | "Dr. Quill"    | :hat     | "#eab892"     | "#8c8680"     | "#35456b"
  marisol          | "Marisol"      | :curls   | "#c98d5f"     | "#33201a"     | "#e09a2b"
  okoro            | "Capt. Okoro"  | :cap     | "#84523a"     | "#1e1613"     | "#27618f"
  lin              | "Auntie Lin"   | :bun     | "#efc69b"     | "#26202a"     | "#23866f"
  zoltan           | "Great Zoltan" | :hat     | "#c58b62"     | "#201818"     | "#7d1f3c"
  dot              | "Dot"          | :curls   | "#f8d3b8"     | "#d9822f"     | "#4d8fc4"
}

pub table remark(customer: Customer) -> Str {
  :abara   => "Just the toffee apple, dear. I'll be counting."
  :pip     => "Mom says to bring back the right change."
  :quill   => "I have never rounded a number in my life."
  :marisol => "Quickly, please. The Ferris wheel won't wait."
  :okoro   => "Steady as she goes. Nothing extra overboard."
  :lin     => "I kept a shop for forty years. No pressure."
  :zoltan  => "I foresee an avalanche. Prove me wrong."
  :dot     => "Have you ever thought of getting a cash register?"
}

// Each shift begins at a different place in the queue.
pub fn in_queue(shift_number: Int, place: Int) -> Customer {
  Customer.all[(3 * (shift_number - 1) + place) % Customer.all.size]
}

pub view Portrait(customer: Customer, mood: Mood) {
  <svg viewBox="0 0 100 100" role="img" aria-label="{customer.title}, {mood.name}">
    <rect width="100" height="100" fill={customer.coat} opacity="0.22"/>
    <ellipse cx="50" cy="104" rx="36" ry="25" fill={customer.coat}/>
    <path d="M38 80 L50 95 L62 80 Z" fill="#fffaf0"/>
    <circle cx="50" cy="52" r="26" fill={customer.hair}/>
    <ellipse cx="50" cy="59" rx="22" ry="24" fill={customer.skin}/>
    <Headwear customer={customer}/>
    <Face mood={mood}/>
  </svg>
}

view Headwear(customer: Customer) {
  match customer.top {
    :bun => <g fill={customer.hair}>
      <circle cx="50" cy="21" r="11"/>
      <path d="M26 54 Q28 28 50 30 Q72 28 74 54 Q58 49 50 39 Q42 49 26 54"/>
    </g>
    :cap => <path d="M25 42 Q26 20 50 20 Q72 20 75 39 Q92 40 88 46 H25 Z" fill={customer.coat}/>
    :hat => <g>
      <path d="M30 8 H70 L68 37 H82 V43 H18 V37 H32 Z" fill={customer.coat}/>
      <rect x="32" y="30" width="36" height="6" fill="#e8b95c"/>
    </g>
    :curls => <g fill={customer.hair}>
      for (x, y) in [(21, 58), (24, 43), (35, 32), (50, 29), (65, 32), (76, 43), (79, 58)] key x {
        <circle cx={x} cy={y} r="11"/>
      }
    </g>
  }
}

view Face(mood: Mood) {
  <g fill="#e2523f" opacity="0.25">
    <circle cx="36" cy="66" r="4"/>
    <circle cx="64" cy="66" r="4"/>
  </g>
  <g fill="none" stroke="#2a1512" stroke-width="2.2" stroke-linecap="round">
    if mood != :pleased { <path d="M41 57 v1 M59 57 v1" stroke-width="4.5"/> }
    match mood {
      :waiting => <path d="M45 71 q5 2.5 10 0"/>
      :pleased => <path d="M37 59 q4 -6 8 0 M55 59 q4 -6 8 0 M41 68 q9 11 18 0"/>
      :startled => <path d="M37 51 l7 -2 M63 51 l-7 -2 M46 72 a4 5 0 1 0 8 0 a4 5 0 1 0 -8 0"/>
    }
  </g>
}
