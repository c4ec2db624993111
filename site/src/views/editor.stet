// The tabs in which the layout is drawn and changed.
import widgets/tabs
import ../planner/dragging
import ../planner/selection
import ./building_form { BuildingForm }
import ./floor_plan { FloorPlan }
import ./ridge_editor { RidgeEditor }
import ./section { Section }
import ./trade_off { TradeOff }

table Topic | label: Str {
  floor     | "Floor plan"
  heights   | "Heights"
  building  | "Building"
  ridge     | "Ridge line"
}

var topic = Topic.floor

pub view Editor() {
  <section class="panel editor">
    <tabs.Tabs
      id="editor"
      aria-label="What to edit"
      items={Topic.all}
      selected={@topic}
      on.select={
        dragging.drop()
        @topic = value
      }
    >
      view label(item) { {item.label} }
    </tabs.Tabs>
    <tabs.Panel id="editor" class="topic">
      match @topic {
        :floor => <FloorPlan/>
        :heights => {
          <Section/>
          if selection.current is some(scope) { <TradeOff scope={scope}/> }
        }
        :building => {
          <BuildingForm/>
          <Section/>
        }
        :ridge => <RidgeEditor/>
      }
    </tabs.Panel>
  </section>
}
