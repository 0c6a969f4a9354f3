test "the headings that publishers commonly use are known" {
  (content, names) = each(
    (Content.field(:title), "Title|Book title|Working title|Name|Book"),
    (Content.size, "Cover size|Trim size (mm)|Page size|Dimensions (W x H)|Trimmed size in inches"),
    (Content.field(:width), "Width mm|Cover width|Trim width (in)"),
    (Content.field(:pages), "Page count|No. of pages|# of pages|Pages in book|Extent (pp)"),
    (Content.field(:paper), "Paper µm|Paper thickness (mm)|Text paper caliper|Leaf thickness"),
    (Content.field(:gsm), "Paper g/m²|Paper weight (gsm)|Text gsm|Grammage"),
    (Content.field(:run), "Initial print run|First print run|Run size|Order qty|Total copies"),
    (Content.field(:binding), "Binding type|Format"),
    (Content.field(:thickness), "Spine width|Measured thickness (mm)|Book thickness"),
    (Content.field(:weight), "Weight g|Unit weight (kg)|Weight per copy|Actual weight in grams"),
  )
  for name in names.split('|') { expect content_named(name) == content }
}

expect not ["Latest spine", "Test weight", "Estate"].any(says_estimate)
