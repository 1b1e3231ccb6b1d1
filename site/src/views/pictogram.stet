// A line drawing of each kind of supply.
import ../rules/kinds { Kind }

pub view Pictogram(kind: Kind) {
  <svg class="pictogram" viewBox="0 0 32 32" aria-hidden="true"><path d={outline(kind)}/></svg>
}

table outline(kind: Kind) -> Literal {
  :tubing       => "M8 2v4M5 6h6v8l-3 3-3-3zM8 10v1M8 17v6a4.5 4.5 0 0 0 9 0V12a4 4 0 0 1 8 0v9M23 21h4v5h-4zM25 26v3"
  :holder       => "M3 9h4v6a3 3 0 0 0 6 0V9h6v6a3 3 0 0 0 6 0V9h4v13H3zM13 22l-1 5h8l-1-5"
  :clamp        => "M19 7H9a5 5 0 0 0-5 5v8a5 5 0 0 0 5 5h12V12M8 16a3 3 0 1 0 6 0a3 3 0 1 0-6 0M17 16h11M28 11v10"
  :cap          => "M9 20V9a3 3 0 0 1 3-3h8a3 3 0 0 1 3 3v11M6 20h20v5H6zM14 10v6M18 10v6"
  :extension    => "M3 6h6v5H3zM9 8.5h9a3.7 3.7 0 0 1 0 7.5h-4a3.7 3.7 0 0 0 0 7.5h9M23 21h6v5h-6z"
  :liner        => "M7 7h18v4H7zM12 7V3h-3M20 7V4M9 11c-1 9 0 18 7 18s8-9 7-18M10 21c4-3 8 3 12 0"
  :canister     => "M6 5h20M8 5l2 23h12l2-23M14 11h4M14 16h4M14 21h4"
  :bracket      => "M4 5h5v22H4zM9 13h3M12 13a8 4 0 1 0 16 0a8 4 0 1 0-16 0M9 24l8-7"
  :hose         => "M3 21h6v6H3zM9 24h8a9 9 0 1 0-9-9a5 5 0 0 0 5 5h4a5 5 0 0 0 2-9M14 9h5v4h-5z"
  :syringe      => "M11 9h10v15H11zM8 9h16M16 9V3M12 3h8M14 24v5h4v-5M11 14h4M11 19h4"
  :feeding_tube => "M4 3h6l-1 6H5zM7 9v5c0 8 9 5 12 3s9-2 9 4-8 7-14 7M10 28H7"
  :adapter      => "M13 4h6v6h-6zM7 10h18v5H7zM9 15v6h14v-6M11 21v6h10v-6"
  :electrode    => "M4 16a12 12 0 1 0 24 0a12 12 0 1 0-24 0M8 16h4l2-5 4 10 2-5h4"
  :leads        => "M12 24h8v5h-8zM16 24V8M14 24c0-8-8-6-8-14M18 24c0-8 8-6 8-14M14 4h4v4h-4zM4 6h4v4H4zM24 6h4v4h-4z"
  :cable        => "M4 6h9v7H4zM7 6V3M10 6V3M8.5 13v10a4 4 0 0 0 8 0V13a4 4 0 0 1 8 0v8M21 21h7v8h-7z"
}
